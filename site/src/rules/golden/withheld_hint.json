{"number":1,"course":"drinks","freeze":{"spill":{"start":{"waiter":{"x":1,"y":0},"dice":[{"tile":{"x":3,"y":0},"party":"ruby","die":{"top":3,"bottom":4,"north":6,"south":1,"east":2,"west":5}},{"tile":{"x":2,"y":4},"party":"ruby","die":{"top":5,"bottom":2,"north":4,"south":3,"east":6,"west":1}},{"tile":{"x":1,"y":2},"party":"ruby","die":{"top":6,"bottom":1,"north":3,"south":4,"east":5,"west":2}},{"tile":{"x":0,"y":0},"party":"gold","die":{"top":3,"bottom":4,"north":1,"south":6,"east":5,"west":2}},{"tile":{"x":0,"y":3},"party":"jade","die":{"top":3,"bottom":4,"north":5,"south":2,"east":6,"west":1}},{"tile":{"x":4,"y":4},"party":"jade","die":{"top":3,"bottom":4,"north":5,"south":2,"east":6,"west":1}},{"tile":{"x":2,"y":0},"party":"jade","die":{"top":2,"bottom":5,"north":4,"south":3,"east":1,"west":6}}]},"orders":["run",{"total":4},"odds"]},"budget":8,"moves":["south","north","south","north","south"],"scene":{"waiter":{"x":1,"y":1},"dice":[{"tile":{"x":3,"y":0},"party":"ruby","die":{"top":3,"bottom":4,"north":6,"south":1,"east":2,"west":5}},{"tile":{"x":2,"y":4},"party":"ruby","die":{"top":5,"bottom":2,"north":4,"south":3,"east":6,"west":1}},{"tile":{"x":1,"y":2},"party":"ruby","die":{"top":6,"bottom":1,"north":3,"south":4,"east":5,"west":2}},{"tile":{"x":0,"y":0},"party":"gold","die":{"top":3,"bottom":4,"north":1,"south":6,"east":5,"west":2}},{"tile":{"x":0,"y":3},"party":"jade","die":{"top":3,"bottom":4,"north":5,"south":2,"east":6,"west":1}},{"tile":{"x":4,"y":4},"party":"jade","die":{"top":3,"bottom":4,"north":5,"south":2,"east":6,"west":1}},{"tile":{"x":2,"y":0},"party":"jade","die":{"top":2,"bottom":5,"north":4,"south":3,"east":1,"west":6}}]}},"withheld":{"moves":["north","east","east","west","west"],"served":3,"is_cut_short":false},"is_hinted":true,"has_landed":false,"noted_tips":0,"earlier":[]}
