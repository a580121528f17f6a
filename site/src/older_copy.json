{"island":{"register":{"home":{"first":2,"middle":16,"last":1},"passports":[{"genome":{"pairs":[{"shown":0,"hidden":0},{"shown":4,"hidden":4},{"shown":2,"hidden":2},{"shown":2,"hidden":2},{"shown":0,"hidden":0},{"shown":2,"hidden":2}]},"origin":"wild","generation":0,"route":[{"first":2,"middle":16,"last":1}]},{"genome":{"pairs":[{"shown":2,"hidden":2},{"shown":2,"hidden":2},{"shown":2,"hidden":2},{"shown":2,"hidden":2},{"shown":0,"hidden":0},{"shown":2,"hidden":2}]},"origin":"wild","generation":0,"route":[{"first":2,"middle":16,"last":1}]},{"genome":{"pairs":[{"shown":2,"hidden":2},{"shown":4,"hidden":4},{"shown":2,"hidden":2},{"shown":2,"hidden":2},{"shown":0,"hidden":0},{"shown":2,"hidden":5}]},"origin":"wild","generation":0,"route":[{"first":2,"middle":16,"last":1}]},{"genome":{"pairs":[{"shown":5,"hidden":5},{"shown":2,"hidden":4},{"shown":3,"hidden":5},{"shown":0,"hidden":1},{"shown":1,"hidden":3},{"shown":0,"hidden":0}]},"origin":{"arrived":["seed",{"first":2,"middle":16,"last":1}]},"generation":3,"route":[{"first":2,"middle":16,"last":1}]}]},"day":1,"beds":[{"id":0,"stage":"blooming"},{"id":1,"stage":"blooming"},{"id":2,"stage":"blooming"},null,null,null,null,null],"tin":[3],"jars":[],"herbarium":{"pressings":[{"gene":{"feature":"petal","rank":0},"plant":0,"day":1},{"gene":{"feature":"color","rank":4},"plant":0,"day":1},{"gene":{"feature":"marking","rank":2},"plant":0,"day":1},{"gene":{"feature":"crown","rank":2},"plant":0,"day":1},{"gene":{"feature":"eye","rank":0},"plant":0,"day":1},{"gene":{"feature":"leaf","rank":2},"plant":0,"day":1},{"gene":{"feature":"petal","rank":2},"plant":1,"day":1},{"gene":{"feature":"color","rank":2},"plant":1,"day":1}]},"opened":{"entries":[{"parcel":{"kind":"seed","genome":{"pairs":[{"shown":5,"hidden":5},{"shown":2,"hidden":4},{"shown":3,"hidden":5},{"shown":0,"hidden":1},{"shown":1,"hidden":3},{"shown":0,"hidden":0}]},"generation":3,"serial":100,"route":[{"first":2,"middle":16,"last":1}]},"passport":3,"day":1}]},"posted":{"entries":[{"parcel":{"kind":"pollen","genome":{"pairs":[{"shown":0,"hidden":0},{"shown":4,"hidden":4},{"shown":2,"hidden":2},{"shown":2,"hidden":2},{"shown":0,"hidden":0},{"shown":2,"hidden":2}]},"generation":0,"serial":0,"route":[{"first":2,"middle":16,"last":1}]},"passport":0,"day":1},{"parcel":{"kind":"seed","genome":{"pairs":[{"shown":2,"hidden":2},{"shown":4,"hidden":4},{"shown":2,"hidden":2},{"shown":2,"hidden":2},{"shown":0,"hidden":0},{"shown":2,"hidden":5}]},"generation":0,"serial":2,"route":[{"first":2,"middle":16,"last":1}]},"passport":2,"day":1}]},"visit":{"sailor":"tobiah","cargo":[{"kind":"seed","genome":{"pairs":[{"shown":1,"hidden":1},{"shown":2,"hidden":2},{"shown":2,"hidden":2},{"shown":2,"hidden":5},{"shown":2,"hidden":2},{"shown":2,"hidden":2}]},"generation":4,"serial":88,"route":[{"first":7,"middle":7,"last":10},{"first":14,"middle":27,"last":12}]},{"kind":"seed","genome":{"pairs":[{"shown":1,"hidden":1},{"shown":1,"hidden":1},{"shown":1,"hidden":1},{"shown":1,"hidden":1},{"shown":0,"hidden":1},{"shown":3,"hidden":3}]},"generation":9,"serial":756,"route":[{"first":30,"middle":18,"last":8},{"first":7,"middle":7,"last":10},{"first":14,"middle":27,"last":12}]},{"kind":"seed","genome":{"pairs":[{"shown":1,"hidden":4},{"shown":0,"hidden":0},{"shown":1,"hidden":1},{"shown":1,"hidden":1},{"shown":0,"hidden":0},{"shown":2,"hidden":2}]},"generation":3,"serial":572,"route":[{"first":7,"middle":7,"last":10},{"first":14,"middle":27,"last":12}]}]},"board":{"pins":[]}}}