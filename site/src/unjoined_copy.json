{"parent":{"name":"Parent","age_now":18,"meters_across":1200,"doorstep":{"x":600,"y":400},"streets":{"pieces":[{"from":{"x":600,"y":383},"to":{"x":600,"y":400}},{"from":{"x":600,"y":367},"to":{"x":600,"y":383}},{"from":{"x":600,"y":350},"to":{"x":600,"y":367}},{"from":{"x":600,"y":333},"to":{"x":600,"y":350}},{"from":{"x":600,"y":317},"to":{"x":600,"y":333}},{"from":{"x":600,"y":300},"to":{"x":600,"y":317}},{"from":{"x":600,"y":283},"to":{"x":600,"y":300}},{"from":{"x":600,"y":267},"to":{"x":600,"y":283}},{"from":{"x":600,"y":250},"to":{"x":600,"y":267}},{"from":{"x":600,"y":233},"to":{"x":600,"y":250}},{"from":{"x":600,"y":217},"to":{"x":600,"y":233}},{"from":{"x":600,"y":200},"to":{"x":600,"y":217}},{"from":{"x":300,"y":190},"to":{"x":316,"y":190}},{"from":{"x":316,"y":190},"to":{"x":332,"y":191}},{"from":{"x":332,"y":191},"to":{"x":349,"y":191}},{"from":{"x":349,"y":191},"to":{"x":365,"y":192}},{"from":{"x":365,"y":192},"to":{"x":381,"y":192}},{"from":{"x":381,"y":192},"to":{"x":397,"y":193}},{"from":{"x":397,"y":193},"to":{"x":414,"y":193}},{"from":{"x":414,"y":193},"to":{"x":430,"y":193}},{"from":{"x":430,"y":193},"to":{"x":446,"y":194}},{"from":{"x":446,"y":194},"to":{"x":462,"y":194}},{"from":{"x":462,"y":194},"to":{"x":478,"y":195}},{"from":{"x":478,"y":195},"to":{"x":495,"y":195}},{"from":{"x":495,"y":195},"to":{"x":511,"y":196}},{"from":{"x":511,"y":196},"to":{"x":527,"y":196}},{"from":{"x":527,"y":196},"to":{"x":543,"y":196}},{"from":{"x":543,"y":196},"to":{"x":559,"y":197}},{"from":{"x":559,"y":197},"to":{"x":576,"y":197}},{"from":{"x":576,"y":197},"to":{"x":624,"y":199}},{"from":{"x":624,"y":199},"to":{"x":641,"y":199}},{"from":{"x":641,"y":199},"to":{"x":657,"y":200}},{"from":{"x":657,"y":200},"to":{"x":673,"y":200}},{"from":{"x":673,"y":200},"to":{"x":689,"y":200}},{"from":{"x":689,"y":200},"to":{"x":705,"y":201}},{"from":{"x":705,"y":201},"to":{"x":722,"y":201}},{"from":{"x":722,"y":201},"to":{"x":738,"y":202}},{"from":{"x":738,"y":202},"to":{"x":754,"y":202}},{"from":{"x":754,"y":202},"to":{"x":770,"y":203}},{"from":{"x":770,"y":203},"to":{"x":786,"y":203}},{"from":{"x":786,"y":203},"to":{"x":803,"y":203}},{"from":{"x":803,"y":203},"to":{"x":819,"y":204}},{"from":{"x":819,"y":204},"to":{"x":835,"y":204}},{"from":{"x":835,"y":204},"to":{"x":851,"y":205}},{"from":{"x":851,"y":205},"to":{"x":868,"y":205}},{"from":{"x":868,"y":205},"to":{"x":884,"y":206}},{"from":{"x":884,"y":206},"to":{"x":900,"y":206}}]},"barriers":[],"places":[{"name":"Shop","kind":"shop","point":{"x":900,"y":176},"age":6}],"bicycle":{"age":9,"range_meters":5000}},"child":{"name":"Child","age_now":9,"meters_across":2000,"doorstep":{"x":600,"y":400},"streets":{"pieces":[]},"barriers":[],"places":[]},"is_example":false}