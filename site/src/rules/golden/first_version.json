{"number":1,"course":"soup","freeze":{"spill":{"start":{"waiter":{"x":1,"y":1},"dice":[{"tile":{"x":3,"y":2},"party":"ruby","die":{"top":3,"bottom":4,"north":1,"south":6,"east":5,"west":2}},{"tile":{"x":1,"y":4},"party":"ruby","die":{"top":3,"bottom":4,"north":6,"south":1,"east":2,"west":5}},{"tile":{"x":4,"y":4},"party":"gold","die":{"top":2,"bottom":5,"north":4,"south":3,"east":1,"west":6}},{"tile":{"x":2,"y":3},"party":"gold","die":{"top":1,"bottom":6,"north":4,"south":3,"east":5,"west":2}},{"tile":{"x":1,"y":0},"party":"jade","die":{"top":2,"bottom":5,"north":1,"south":6,"east":3,"west":4}},{"tile":{"x":4,"y":2},"party":"jade","die":{"top":3,"bottom":4,"north":1,"south":6,"east":5,"west":2}},{"tile":{"x":0,"y":4},"party":"jade","die":{"top":6,"bottom":1,"north":2,"south":5,"east":3,"west":4}}]},"orders":[{"total":5},"alike","evens"]},"budget":15,"moves":["east"],"scene":{"waiter":{"x":2,"y":1},"dice":[{"tile":{"x":3,"y":2},"party":"ruby","die":{"top":3,"bottom":4,"north":1,"south":6,"east":5,"west":2}},{"tile":{"x":1,"y":4},"party":"ruby","die":{"top":3,"bottom":4,"north":6,"south":1,"east":2,"west":5}},{"tile":{"x":4,"y":4},"party":"gold","die":{"top":2,"bottom":5,"north":4,"south":3,"east":1,"west":6}},{"tile":{"x":2,"y":3},"party":"gold","die":{"top":1,"bottom":6,"north":4,"south":3,"east":5,"west":2}},{"tile":{"x":1,"y":0},"party":"jade","die":{"top":2,"bottom":5,"north":1,"south":6,"east":3,"west":4}},{"tile":{"x":4,"y":2},"party":"jade","die":{"top":3,"bottom":4,"north":1,"south":6,"east":5,"west":2}},{"tile":{"x":0,"y":4},"party":"jade","die":{"top":6,"bottom":1,"north":2,"south":5,"east":3,"west":4}}]}},"hint":{"moves":["south","east","west","south","east"],"served":3},"is_hinted":true,"has_landed":false,"earlier":[{"course":"drinks","landing":{"servings":[{"party":"ruby","order":"run","faces":[4,5,6]},{"party":"gold","order":{"total":4},"faces":[3]},{"party":"jade","order":"odds","faces":[3,3,5]}],"spent":2,"unused":6},"is_hinted":false}]}
