{"holes":[
{"number":1,"design":{"layout":{"outline":[{"x":174,"y":690},{"x":140,"y":656},{"x":140,"y":470},{"x":40,"y":350},{"x":40,"y":104},{"x":74,"y":70},{"x":406,"y":70},{"x":440,"y":104},{"x":440,"y":350},{"x":340,"y":470},{"x":340,"y":656},{"x":306,"y":690}],"tee":{"x":240,"y":620},"cup":{"x":240,"y":130},"pieces":[{"kind":"plank","from":{"x":190,"y":300},"to":{"x":290,"y":300},"radius":6},{"kind":"bumper","from":{"x":125,"y":205},"to":{"x":125,"y":205},"radius":18},{"kind":"bumper","from":{"x":355,"y":205},"to":{"x":355,"y":205},"radius":18}]},"plan":"opening"},"strokes":[{"hole":1,"number":1,"from":{"x":240,"y":620},"shot":{"aim":-3,"power":29},"cup_distance":490,"cup_bearing":0,"rolled":292,"ending":"green","rest":{"x":225,"y":329}},{"hole":1,"number":2,"from":{"x":225,"y":329},"shot":{"aim":4,"power":16},"cup_distance":200,"cup_bearing":4,"rolled":113,"ending":"green","rest":{"x":234,"y":410}},{"hole":1,"number":3,"from":{"x":234,"y":410},"shot":{"aim":-1,"power":26},"cup_distance":280,"cup_bearing":1,"rolled":206,"ending":"green","rest":{"x":230,"y":422}},{"hole":1,"number":4,"from":{"x":230,"y":422},"shot":{"aim":5,"power":17},"cup_distance":292,"cup_bearing":2,"rolled":151,"ending":"green","rest":{"x":244,"y":354}},{"hole":1,"number":5,"from":{"x":244,"y":354},"shot":{"aim":3,"power":21},"cup_distance":224,"cup_bearing":-1,"rolled":155,"ending":"green","rest":{"x":253,"y":427}},{"hole":1,"number":6,"from":{"x":253,"y":427},"shot":{"aim":-7,"power":16},"cup_distance":297,"cup_bearing":-3,"rolled":146,"ending":"green","rest":{"x":234,"y":344}},{"hole":1,"number":7,"from":{"x":234,"y":344},"shot":{"aim":14,"power":12},"cup_distance":214,"cup_bearing":2,"rolled":93,"ending":"green","rest":{"x":260,"y":371}},{"hole":1,"number":8,"from":{"x":260,"y":371},"shot":{"aim":-5,"power":15},"cup_distance":242,"cup_bearing":-5,"rolled":121,"ending":"green","rest":{"x":248,"y":375}}]},
{"number":2,"design":{"layout":{"outline":[{"x":74,"y":690},{"x":40,"y":656},{"x":40,"y":491},{"x":125,"y":271},{"x":125,"y":104},{"x":159,"y":70},{"x":321,"y":70},{"x":355,"y":104},{"x":355,"y":271},{"x":440,"y":491},{"x":440,"y":656},{"x":406,"y":690}],"tee":{"x":127,"y":629},"cup":{"x":272,"y":147},"pieces":[{"kind":"water","from":{"x":113,"y":359},"to":{"x":93,"y":355},"radius":27},{"kind":"belt","from":{"x":159,"y":499},"to":{"x":191,"y":458},"radius":17},{"kind":"windmill","from":{"x":209,"y":355},"to":{"x":209,"y":355},"radius":28},{"kind":"sand","from":{"x":236,"y":266},"to":{"x":241,"y":265},"radius":26},{"kind":"bumper","from":{"x":211,"y":122},"to":{"x":211,"y":122},"radius":14}]},"plan":{"tailored":{"miss":{"hole":1,"number":7,"from":{"x":234,"y":344},"shot":{"aim":14,"power":12},"cup_distance":214,"cup_bearing":2,"rolled":93,"ending":"green","rest":{"x":260,"y":371}},"block":{"habit":"goes_straight","studied":8,"evidence":[{"hole":1,"number":1,"from":{"x":240,"y":620},"shot":{"aim":-3,"power":29},"cup_distance":490,"cup_bearing":0,"rolled":292,"ending":"green","rest":{"x":225,"y":329}},{"hole":1,"number":2,"from":{"x":225,"y":329},"shot":{"aim":4,"power":16},"cup_distance":200,"cup_bearing":4,"rolled":113,"ending":"green","rest":{"x":234,"y":410}},{"hole":1,"number":3,"from":{"x":234,"y":410},"shot":{"aim":-1,"power":26},"cup_distance":280,"cup_bearing":1,"rolled":206,"ending":"green","rest":{"x":230,"y":422}},{"hole":1,"number":4,"from":{"x":230,"y":422},"shot":{"aim":5,"power":17},"cup_distance":292,"cup_bearing":2,"rolled":151,"ending":"green","rest":{"x":244,"y":354}},{"hole":1,"number":5,"from":{"x":244,"y":354},"shot":{"aim":3,"power":21},"cup_distance":224,"cup_bearing":-1,"rolled":155,"ending":"green","rest":{"x":253,"y":427}},{"hole":1,"number":6,"from":{"x":253,"y":427},"shot":{"aim":-7,"power":16},"cup_distance":297,"cup_bearing":-3,"rolled":146,"ending":"green","rest":{"x":234,"y":344}},{"hole":1,"number":8,"from":{"x":260,"y":371},"shot":{"aim":-5,"power":15},"cup_distance":242,"cup_bearing":-5,"rolled":121,"ending":"green","rest":{"x":248,"y":375}}],"favorite":{"hole":1,"number":1,"from":{"x":240,"y":620},"shot":{"aim":-3,"power":29},"cup_distance":490,"cup_bearing":0,"rolled":292,"ending":"green","rest":{"x":225,"y":329}}}}}},"strokes":[]}
]}
