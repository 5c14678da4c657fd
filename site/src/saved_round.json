{"holes":[
{"number":1,"design":{"layout":{"outline":[{"x":174,"y":690},{"x":140,"y":656},{"x":140,"y":470},{"x":40,"y":350},{"x":40,"y":104},{"x":74,"y":70},{"x":406,"y":70},{"x":440,"y":104},{"x":440,"y":350},{"x":340,"y":470},{"x":340,"y":656},{"x":306,"y":690}],"tee":{"x":240,"y":620},"cup":{"x":240,"y":130},"pieces":[{"kind":"plank","from":{"x":190,"y":300},"to":{"x":290,"y":300},"radius":6},{"kind":"bumper","from":{"x":125,"y":205},"to":{"x":125,"y":205},"radius":18},{"kind":"bumper","from":{"x":355,"y":205},"to":{"x":355,"y":205},"radius":18}]},"plan":"opening"},"strokes":[{"hole":1,"number":1,"from":{"x":240,"y":620},"shot":{"aim":32,"power":70},"cup_distance":490,"cup_bearing":0,"rolled":646,"bank":"right","ending":"green","rest":{"x":308,"y":153}},{"hole":1,"number":2,"from":{"x":308,"y":153},"shot":{"aim":-73,"power":11},"cup_distance":72,"cup_bearing":-71,"rolled":60,"ending":"holed","rest":{"x":250,"y":135}}]},
{"number":2,"design":{"layout":{"outline":[{"x":74,"y":690},{"x":40,"y":656},{"x":40,"y":473},{"x":125,"y":253},{"x":125,"y":104},{"x":159,"y":70},{"x":321,"y":70},{"x":355,"y":104},{"x":355,"y":253},{"x":440,"y":473},{"x":440,"y":656},{"x":406,"y":690}],"tee":{"x":131,"y":615},"cup":{"x":277,"y":112},"pieces":[{"kind":"plank","from":{"x":260,"y":450},"to":{"x":279,"y":384},"radius":6},{"kind":"bumper","from":{"x":192,"y":404},"to":{"x":192,"y":404},"radius":14},{"kind":"bumper","from":{"x":357,"y":472},"to":{"x":357,"y":472},"radius":20}]},"plan":{"tailored":{"miss":{"hole":1,"number":1,"from":{"x":240,"y":620},"shot":{"aim":32,"power":70},"cup_distance":490,"cup_bearing":0,"rolled":646,"bank":"right","ending":"green","rest":{"x":308,"y":153}}}}},"strokes":[{"hole":2,"number":1,"from":{"x":131,"y":615},"shot":{"aim":-75,"power":81},"cup_distance":524,"cup_bearing":16,"rolled":588,"bank":"left","ending":"green","rest":{"x":386,"y":680}},{"hole":2,"number":2,"from":{"x":386,"y":680},"shot":{"aim":44,"power":89},"cup_distance":578,"cup_bearing":-11,"rolled":587,"bank":"right","ending":"green","rest":{"x":298,"y":428}},{"hole":2,"number":3,"from":{"x":298,"y":428},"shot":{"aim":15,"power":1},"cup_distance":317,"cup_bearing":-4,"rolled":10,"ending":"green","rest":{"x":301,"y":418}},{"hole":2,"number":4,"from":{"x":301,"y":418},"shot":{"aim":117,"power":52},"cup_distance":307,"cup_bearing":-4,"rolled":371,"bank":"right","ending":"green","rest":{"x":283,"y":558}},{"hole":2,"number":5,"from":{"x":283,"y":558},"shot":{"aim":7,"power":11},"cup_distance":446,"cup_bearing":-1,"rolled":111,"ending":"green","rest":{"x":297,"y":448}},{"hole":2,"number":6,"from":{"x":297,"y":448},"shot":{"aim":20,"power":71},"cup_distance":337,"cup_bearing":-3,"rolled":585,"bank":"right","ending":"green","rest":{"x":240,"y":104}},{"hole":2,"number":7,"from":{"x":240,"y":104},"shot":{"aim":95,"power":16},"cup_distance":38,"cup_bearing":102,"rolled":28,"ending":"holed","rest":{"x":268,"y":106}}]},
{"number":3,"design":{"layout":{"outline":[{"x":214,"y":690},{"x":180,"y":656},{"x":50,"y":469},{"x":50,"y":289},{"x":180,"y":104},{"x":214,"y":70},{"x":396,"y":70},{"x":430,"y":104},{"x":310,"y":289},{"x":310,"y":469},{"x":430,"y":656},{"x":396,"y":690}],"tee":{"x":342,"y":622},"cup":{"x":189,"y":166},"pieces":[{"kind":"water","from":{"x":396,"y":70},"to":{"x":430,"y":104},"radius":30},{"kind":"water","from":{"x":430,"y":104},"to":{"x":310,"y":289},"radius":30},{"kind":"water","from":{"x":310,"y":289},"to":{"x":310,"y":469},"radius":30},{"kind":"water","from":{"x":310,"y":469},"to":{"x":430,"y":656},"radius":30},{"kind":"water","from":{"x":430,"y":656},"to":{"x":396,"y":690},"radius":30},{"kind":"bumper","from":{"x":225,"y":273},"to":{"x":225,"y":273},"radius":14},{"kind":"bumper","from":{"x":264,"y":161},"to":{"x":264,"y":161},"radius":15},{"kind":"sand","from":{"x":186,"y":355},"to":{"x":183,"y":346},"radius":27}]},"plan":{"tailored":{"miss":{"hole":2,"number":1,"from":{"x":131,"y":615},"shot":{"aim":-75,"power":81},"cup_distance":524,"cup_bearing":16,"rolled":588,"bank":"left","ending":"green","rest":{"x":386,"y":680}},"block":{"habit":"banks_right","studied":8,"evidence":[{"hole":2,"number":2,"from":{"x":386,"y":680},"shot":{"aim":44,"power":89},"cup_distance":578,"cup_bearing":-11,"rolled":587,"bank":"right","ending":"green","rest":{"x":298,"y":428}},{"hole":2,"number":4,"from":{"x":301,"y":418},"shot":{"aim":117,"power":52},"cup_distance":307,"cup_bearing":-4,"rolled":371,"bank":"right","ending":"green","rest":{"x":283,"y":558}},{"hole":2,"number":6,"from":{"x":297,"y":448},"shot":{"aim":20,"power":71},"cup_distance":337,"cup_bearing":-3,"rolled":585,"bank":"right","ending":"green","rest":{"x":240,"y":104}}],"favorite":{"hole":2,"number":2,"from":{"x":386,"y":680},"shot":{"aim":44,"power":89},"cup_distance":578,"cup_bearing":-11,"rolled":587,"bank":"right","ending":"green","rest":{"x":298,"y":428}}}}}},"strokes":[{"hole":3,"number":1,"from":{"x":342,"y":622},"shot":{"aim":30,"power":29},"cup_distance":481,"cup_bearing":-19,"rolled":32,"ending":"water","rest":{"x":342,"y":622}},{"hole":3,"number":2,"from":{"x":342,"y":622},"shot":{"aim":-24,"power":60},"cup_distance":481,"cup_bearing":-19,"rolled":531,"bank":"left","ending":"holed","rest":{"x":179,"y":170}}]},
{"number":4,"design":{"layout":{"outline":[{"x":74,"y":690},{"x":40,"y":656},{"x":40,"y":523},{"x":125,"y":303},{"x":125,"y":104},{"x":159,"y":70},{"x":321,"y":70},{"x":355,"y":104},{"x":355,"y":303},{"x":440,"y":523},{"x":440,"y":656},{"x":406,"y":690}],"tee":{"x":103,"y":629},"cup":{"x":178,"y":111},"pieces":[{"kind":"water","from":{"x":321,"y":70},"to":{"x":355,"y":104},"radius":30},{"kind":"water","from":{"x":355,"y":104},"to":{"x":355,"y":303},"radius":30},{"kind":"water","from":{"x":355,"y":303},"to":{"x":440,"y":523},"radius":30},{"kind":"water","from":{"x":440,"y":523},"to":{"x":440,"y":656},"radius":30},{"kind":"water","from":{"x":440,"y":656},"to":{"x":406,"y":690},"radius":30},{"kind":"belt","from":{"x":222,"y":423},"to":{"x":233,"y":372},"radius":17},{"kind":"plank","from":{"x":281,"y":267},"to":{"x":264,"y":202},"radius":6},{"kind":"bumper","from":{"x":129,"y":451},"to":{"x":129,"y":451},"radius":14},{"kind":"bumper","from":{"x":186,"y":260},"to":{"x":186,"y":260},"radius":18}]},"plan":{"tailored":{"miss":{"hole":3,"number":1,"from":{"x":342,"y":622},"shot":{"aim":30,"power":29},"cup_distance":481,"cup_bearing":-19,"rolled":32,"ending":"water","rest":{"x":342,"y":622}},"block":{"habit":"banks_right","studied":8,"evidence":[{"hole":2,"number":2,"from":{"x":386,"y":680},"shot":{"aim":44,"power":89},"cup_distance":578,"cup_bearing":-11,"rolled":587,"bank":"right","ending":"green","rest":{"x":298,"y":428}},{"hole":2,"number":4,"from":{"x":301,"y":418},"shot":{"aim":117,"power":52},"cup_distance":307,"cup_bearing":-4,"rolled":371,"bank":"right","ending":"green","rest":{"x":283,"y":558}},{"hole":2,"number":6,"from":{"x":297,"y":448},"shot":{"aim":20,"power":71},"cup_distance":337,"cup_bearing":-3,"rolled":585,"bank":"right","ending":"green","rest":{"x":240,"y":104}}],"favorite":{"hole":2,"number":2,"from":{"x":386,"y":680},"shot":{"aim":44,"power":89},"cup_distance":578,"cup_bearing":-11,"rolled":587,"bank":"right","ending":"green","rest":{"x":298,"y":428}}}}}},"strokes":[{"hole":4,"number":1,"from":{"x":103,"y":629},"shot":{"aim":-37,"power":55},"cup_distance":523,"cup_bearing":8,"rolled":688,"bank":"left","ending":"holed","rest":{"x":175,"y":121}}]},
{"number":5,"design":{"layout":{"outline":[{"x":174,"y":690},{"x":140,"y":656},{"x":140,"y":481},{"x":40,"y":361},{"x":40,"y":104},{"x":74,"y":70},{"x":406,"y":70},{"x":440,"y":104},{"x":440,"y":361},{"x":340,"y":481},{"x":340,"y":656},{"x":306,"y":690}],"tee":{"x":256,"y":617},"cup":{"x":366,"y":217},"pieces":[{"kind":"water","from":{"x":174,"y":690},"to":{"x":140,"y":656},"radius":30},{"kind":"water","from":{"x":140,"y":656},"to":{"x":140,"y":481},"radius":30},{"kind":"water","from":{"x":140,"y":481},"to":{"x":40,"y":361},"radius":30},{"kind":"water","from":{"x":40,"y":361},"to":{"x":40,"y":104},"radius":30},{"kind":"water","from":{"x":40,"y":104},"to":{"x":74,"y":70},"radius":30},{"kind":"plank","from":{"x":167,"y":295},"to":{"x":151,"y":361},"radius":6},{"kind":"bumper","from":{"x":307,"y":430},"to":{"x":307,"y":430},"radius":20},{"kind":"bumper","from":{"x":217,"y":218},"to":{"x":217,"y":218},"radius":17},{"kind":"bumper","from":{"x":295,"y":331},"to":{"x":295,"y":331},"radius":17}]},"plan":{"tailored":{"miss":{"hole":2,"number":2,"from":{"x":386,"y":680},"shot":{"aim":44,"power":89},"cup_distance":578,"cup_bearing":-11,"rolled":587,"bank":"right","ending":"green","rest":{"x":298,"y":428}},"block":{"habit":"banks_left","studied":8,"evidence":[{"hole":3,"number":2,"from":{"x":342,"y":622},"shot":{"aim":-24,"power":60},"cup_distance":481,"cup_bearing":-19,"rolled":531,"bank":"left","ending":"holed","rest":{"x":179,"y":170}},{"hole":4,"number":1,"from":{"x":103,"y":629},"shot":{"aim":-37,"power":55},"cup_distance":523,"cup_bearing":8,"rolled":688,"bank":"left","ending":"holed","rest":{"x":175,"y":121}}],"favorite":{"hole":3,"number":2,"from":{"x":342,"y":622},"shot":{"aim":-24,"power":60},"cup_distance":481,"cup_bearing":-19,"rolled":531,"bank":"left","ending":"holed","rest":{"x":179,"y":170}}}}}},"strokes":[{"hole":5,"number":1,"from":{"x":256,"y":617},"shot":{"aim":27,"power":32},"cup_distance":415,"cup_bearing":15,"rolled":322,"ending":"green","rest":{"x":402,"y":330}},{"hole":5,"number":2,"from":{"x":402,"y":330},"shot":{"aim":-18,"power":24},"cup_distance":119,"cup_bearing":-18,"rolled":108,"ending":"holed","rest":{"x":369,"y":227}}]},
{"number":6,"design":{"layout":{"outline":[{"x":124,"y":690},{"x":90,"y":656},{"x":90,"y":104},{"x":124,"y":70},{"x":356,"y":70},{"x":390,"y":104},{"x":390,"y":656},{"x":356,"y":690}],"tee":{"x":308,"y":624},"cup":{"x":321,"y":182},"pieces":[{"kind":"water","from":{"x":124,"y":690},"to":{"x":90,"y":656},"radius":30},{"kind":"water","from":{"x":90,"y":656},"to":{"x":90,"y":104},"radius":30},{"kind":"water","from":{"x":90,"y":104},"to":{"x":124,"y":70},"radius":30},{"kind":"belt","from":{"x":344,"y":382},"to":{"x":341,"y":331},"radius":17},{"kind":"bumper","from":{"x":313,"y":463},"to":{"x":313,"y":463},"radius":20},{"kind":"sand","from":{"x":183,"y":460},"to":{"x":172,"y":475},"radius":27}]},"plan":{"tailored":{"miss":{"hole":5,"number":1,"from":{"x":256,"y":617},"shot":{"aim":27,"power":32},"cup_distance":415,"cup_bearing":15,"rolled":322,"ending":"green","rest":{"x":402,"y":330}},"block":{"habit":"banks_left","studied":8,"evidence":[{"hole":3,"number":2,"from":{"x":342,"y":622},"shot":{"aim":-24,"power":60},"cup_distance":481,"cup_bearing":-19,"rolled":531,"bank":"left","ending":"holed","rest":{"x":179,"y":170}},{"hole":4,"number":1,"from":{"x":103,"y":629},"shot":{"aim":-37,"power":55},"cup_distance":523,"cup_bearing":8,"rolled":688,"bank":"left","ending":"holed","rest":{"x":175,"y":121}}],"favorite":{"hole":3,"number":2,"from":{"x":342,"y":622},"shot":{"aim":-24,"power":60},"cup_distance":481,"cup_bearing":-19,"rolled":531,"bank":"left","ending":"holed","rest":{"x":179,"y":170}}}}}},"strokes":[{"hole":6,"number":1,"from":{"x":308,"y":624},"shot":{"aim":-85,"power":60},"cup_distance":442,"cup_bearing":2,"rolled":192,"ending":"water","rest":{"x":308,"y":624}},{"hole":6,"number":2,"from":{"x":308,"y":624},"shot":{"aim":51,"power":68},"cup_distance":442,"cup_bearing":2,"rolled":411,"bank":"right","ending":"water","rest":{"x":308,"y":624}},{"hole":6,"number":3,"from":{"x":308,"y":624},"shot":{"aim":35,"power":62},"cup_distance":442,"cup_bearing":2,"rolled":569,"bank":"right","ending":"green","rest":{"x":166,"y":136}},{"hole":6,"number":4,"from":{"x":166,"y":136},"shot":{"aim":180,"power":11},"cup_distance":162,"cup_bearing":107,"rolled":111,"ending":"green","rest":{"x":166,"y":247}},{"hole":6,"number":5,"from":{"x":166,"y":247},"shot":{"aim":23,"power":35},"cup_distance":168,"cup_bearing":67,"rolled":304,"bank":"far","ending":"green","rest":{"x":294,"y":183}},{"hole":6,"number":6,"from":{"x":294,"y":183},"shot":{"aim":84,"power":16},"cup_distance":27,"cup_bearing":88,"rolled":16,"ending":"holed","rest":{"x":310,"y":181}}]},
{"number":7,"design":{"layout":{"outline":[{"x":84,"y":690},{"x":50,"y":656},{"x":50,"y":459},{"x":190,"y":279},{"x":190,"y":104},{"x":224,"y":70},{"x":396,"y":70},{"x":430,"y":104},{"x":430,"y":279},{"x":290,"y":459},{"x":290,"y":656},{"x":256,"y":690}],"tee":{"x":191,"y":619},"cup":{"x":224,"y":298},"pieces":[{"kind":"water","from":{"x":396,"y":70},"to":{"x":430,"y":104},"radius":30},{"kind":"water","from":{"x":430,"y":104},"to":{"x":430,"y":279},"radius":30},{"kind":"water","from":{"x":430,"y":279},"to":{"x":290,"y":459},"radius":30},{"kind":"water","from":{"x":290,"y":459},"to":{"x":290,"y":656},"radius":30},{"kind":"water","from":{"x":290,"y":656},"to":{"x":256,"y":690},"radius":30},{"kind":"plank","from":{"x":86,"y":589},"to":{"x":120,"y":648},"radius":6},{"kind":"bumper","from":{"x":205,"y":481},"to":{"x":205,"y":481},"radius":18},{"kind":"bumper","from":{"x":236,"y":386},"to":{"x":236,"y":386},"radius":20}]},"plan":{"tailored":{"miss":{"hole":6,"number":1,"from":{"x":308,"y":624},"shot":{"aim":-85,"power":60},"cup_distance":442,"cup_bearing":2,"rolled":192,"ending":"water","rest":{"x":308,"y":624}},"block":{"habit":"banks_right","studied":8,"evidence":[{"hole":6,"number":2,"from":{"x":308,"y":624},"shot":{"aim":51,"power":68},"cup_distance":442,"cup_bearing":2,"rolled":411,"bank":"right","ending":"water","rest":{"x":308,"y":624}},{"hole":6,"number":3,"from":{"x":308,"y":624},"shot":{"aim":35,"power":62},"cup_distance":442,"cup_bearing":2,"rolled":569,"bank":"right","ending":"green","rest":{"x":166,"y":136}}],"favorite":{"hole":6,"number":2,"from":{"x":308,"y":624},"shot":{"aim":51,"power":68},"cup_distance":442,"cup_bearing":2,"rolled":411,"bank":"right","ending":"water","rest":{"x":308,"y":624}}}}}},"strokes":[]}
]}
