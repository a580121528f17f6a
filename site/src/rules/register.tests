import ./samples { parcel_of }

const plain = "00 00 00 00 00 00"

fn numbers(route: [Isle]) -> List<Int> { route.map(stop => stop.number()) }

test "a seed's passport has the islands of both parents, and a later generation than either" {
  var register = Register(Isle.numbered(9))
  first = register.admit(parcel_of(:seed, plain, [1, 2]))
  second = register.admit(parcel_of(:pollen, plain, [3, 1]))
  child = register.breed(first, second, 0)
  grandchild = register.breed(0, child, 0)
  expect numbers(register.passports[child].route) == [1, 2, 3, 9]
  expect numbers(register.passports[grandchild].route) == [1, 2, 3, 9]
  expect register.passports.map(passport => passport.generation) == [0, 0, 0, 2, 2, 3, 4]
  expect register.passports[second].origin == :arrived(:pollen, Isle.numbered(1))
}

test "a parcel carries the latest six stops, and the passport keeps them all" {
  var register = Register(Isle.numbered(9))
  id = register.admit(parcel_of(:seed, plain, [1, 2, 3, 4, 5, 6]))
  expect numbers(register.passports[id].route) == [1, 2, 3, 4, 5, 6, 9]
  expect numbers(register.pack(id, :seed).route) == [2, 3, 4, 5, 6, 9]
}

test "if a cross has too many islands for a code, the seed parent's are left off first" {
  var register = Register(Isle.numbered(9))
  traveler = register.admit(parcel_of(:seed, plain, [1, 2, 3, 4, 5]))
  newcomer = register.admit(parcel_of(:seed, plain, [6]))
  (one_way, other_way) =
    (register.breed(traveler, newcomer, 0), register.breed(newcomer, traveler, 0))
  expect numbers(register.pack(one_way, :seed).route) == [2, 3, 4, 5, 6, 9]
  expect numbers(register.pack(other_way, :seed).route) == [1, 2, 3, 4, 5, 9]
}

test "a very long line can still be packed" {
  var register = Register(Isle.numbered(9)), id: Id = 0
  for _ in 0..1000 { id = register.breed(id, id, 0) }
  packed = register.pack(id, :pollen)
  expect (packed.generation, packed.serial) == (30, 1002 - 961)
}

test "a saved register is refused if a seed has a gene that neither parent had" {
  var register = Register(Isle.numbered(9))
  parent = register.admit(parcel_of(:seed, plain, [1]))
  _ = register.breed(parent, parent, 0)
  saved = json.encode(register)
  expect json.try_decode<Register>(saved) == register
  expect json.try_decode<Register>(saved.replace(`"bred":[3,3]`, `"bred":[0,0]`)) is none
}
