{"island":{"register":{"home":{"first":2,"middle":16,"last":1},"passports":[{"genome":{"pairs":[{"shown":0,"hidden":0},{"shown":4,"hidden":4},{"shown":2,"hidden":2},{"shown":2,"hidden":2},{"shown":0,"hidden":0},{"shown":2,"hidden":2}]},"origin":"wild","generation":0,"route":[{"first":2,"middle":16,"last":1}]},{"genome":{"pairs":[{"shown":2,"hidden":2},{"shown":2,"hidden":2},{"shown":2,"hidden":2},{"shown":2,"hidden":2},{"shown":0,"hidden":0},{"shown":2,"hidden":2}]},"origin":"wild","generation":0,"route":[{"first":2,"middle":16,"last":1}]},{"genome":{"pairs":[{"shown":2,"hidden":2},{"shown":4,"hidden":4},{"shown":2,"hidden":2},{"shown":2,"hidden":2},{"shown":0,"hidden":0},{"shown":2,"hidden":5}]},"origin":"wild","generation":0,"route":[{"first":2,"middle":16,"last":1}]},{"genome":{"pairs":[{"shown":5,"hidden":5},{"shown":2,"hidden":4},{"shown":3,"hidden":5},{"shown":0,"hidden":1},{"shown":1,"hidden":3},{"shown":0,"hidden":0}]},"origin":{"arrived":["seed",{"first":2,"middle":16,"last":1}]},"generation":3,"route":[{"first":2,"middle":16,"last":1}]},{"genome":{"pairs":[{"shown":0,"hidden":2},{"shown":2,"hidden":4},{"shown":2,"hidden":2},{"shown":2,"hidden":2},{"shown":0,"hidden":0},{"shown":2,"hidden":2}]},"origin":{"bred":[0,1]},"generation":1,"route":[{"first":2,"middle":16,"last":1}]},{"genome":{"pairs":[{"shown":0,"hidden":2},{"shown":2,"hidden":4},{"shown":2,"hidden":2},{"shown":2,"hidden":2},{"shown":0,"hidden":0},{"shown":2,"hidden":2}]},"origin":{"bred":[0,1]},"generation":1,"route":[{"first":2,"middle":16,"last":1}]},{"genome":{"pairs":[{"shown":0,"hidden":2},{"shown":2,"hidden":4},{"shown":2,"hidden":2},{"shown":2,"hidden":2},{"shown":0,"hidden":0},{"shown":2,"hidden":2}]},"origin":{"bred":[0,1]},"generation":1,"route":[{"first":2,"middle":16,"last":1}]}]},"day":5,"beds":[{"id":0,"stage":"blooming"},{"id":1,"stage":"blooming"},{"id":2,"stage":"blooming"},{"id":4,"stage":"blooming"},null,null,null,null],"tin":[3,5,6],"jars":[],"herbarium":{"pressings":[{"gene":{"feature":"petal","rank":0},"plant":0,"day":1},{"gene":{"feature":"color","rank":4},"plant":0,"day":1},{"gene":{"feature":"marking","rank":2},"plant":0,"day":1},{"gene":{"feature":"crown","rank":2},"plant":0,"day":1},{"gene":{"feature":"eye","rank":0},"plant":0,"day":1},{"gene":{"feature":"leaf","rank":2},"plant":0,"day":1},{"gene":{"feature":"petal","rank":2},"plant":1,"day":1},{"gene":{"feature":"color","rank":2},"plant":1,"day":1}]},"opened":{"entries":[{"parcel":{"kind":"seed","genome":{"pairs":[{"shown":5,"hidden":5},{"shown":2,"hidden":4},{"shown":3,"hidden":5},{"shown":0,"hidden":1},{"shown":1,"hidden":3},{"shown":0,"hidden":0}]},"generation":3,"serial":100,"route":[{"first":2,"middle":16,"last":1}]},"passport":3,"day":1}]},"posted":{"entries":[{"parcel":{"kind":"pollen","genome":{"pairs":[{"shown":2,"hidden":2},{"shown":4,"hidden":4},{"shown":2,"hidden":2},{"shown":2,"hidden":2},{"shown":0,"hidden":0},{"shown":2,"hidden":5}]},"generation":0,"serial":2,"route":[{"first":2,"middle":16,"last":1}]},"passport":2,"day":4}]},"visit":{"sailor":"nkechi","cargo":[{"kind":"seed","genome":{"pairs":[{"shown":1,"hidden":1},{"shown":0,"hidden":0},{"shown":1,"hidden":3},{"shown":1,"hidden":1},{"shown":0,"hidden":0},{"shown":4,"hidden":4}]},"generation":8,"serial":315,"route":[{"first":6,"middle":25,"last":18}]},{"kind":"seed","genome":{"pairs":[{"shown":0,"hidden":0},{"shown":0,"hidden":0},{"shown":1,"hidden":1},{"shown":0,"hidden":0},{"shown":1,"hidden":2},{"shown":0,"hidden":0}]},"generation":3,"serial":668,"route":[{"first":6,"middle":25,"last":18}]},{"kind":"seed","genome":{"pairs":[{"shown":2,"hidden":5},{"shown":1,"hidden":1},{"shown":1,"hidden":1},{"shown":0,"hidden":0},{"shown":2,"hidden":2},{"shown":0,"hidden":0}]},"generation":8,"serial":678,"route":[{"first":30,"middle":5,"last":16},{"first":6,"middle":25,"last":18}]}]}}}