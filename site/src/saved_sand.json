{"holes":[
{"number":1,"design":{"layout":{"outline":[{"x":174,"y":690},{"x":140,"y":656},{"x":140,"y":470},{"x":40,"y":350},{"x":40,"y":104},{"x":74,"y":70},{"x":406,"y":70},{"x":440,"y":104},{"x":440,"y":350},{"x":340,"y":470},{"x":340,"y":656},{"x":306,"y":690}],"tee":{"x":240,"y":620},"cup":{"x":240,"y":130},"pieces":[{"kind":"plank","from":{"x":190,"y":300},"to":{"x":290,"y":300},"radius":6},{"kind":"bumper","from":{"x":125,"y":205},"to":{"x":125,"y":205},"radius":18},{"kind":"bumper","from":{"x":355,"y":205},"to":{"x":355,"y":205},"radius":18}]},"plan":"opening"},"strokes":[{"hole":1,"number":1,"from":{"x":240,"y":620},"shot":{"aim":10,"power":25},"cup_distance":490,"cup_bearing":0,"rolled":252,"ending":"green","rest":{"x":284,"y":372}},{"hole":1,"number":2,"from":{"x":284,"y":372},"shot":{"aim":25,"power":15},"cup_distance":246,"cup_bearing":-10,"rolled":151,"ending":"green","rest":{"x":348,"y":235}},{"hole":1,"number":3,"from":{"x":348,"y":235},"shot":{"aim":-40,"power":30},"cup_distance":151,"cup_bearing":-46,"rolled":142,"ending":"holed","rest":{"x":240,"y":142}}]},
{"number":2,"design":{"layout":{"outline":[{"x":214,"y":690},{"x":180,"y":656},{"x":50,"y":487},{"x":50,"y":307},{"x":180,"y":104},{"x":214,"y":70},{"x":396,"y":70},{"x":430,"y":104},{"x":310,"y":307},{"x":310,"y":487},{"x":430,"y":656},{"x":396,"y":690}],"tee":{"x":361,"y":602},"cup":{"x":180,"y":258},"pieces":[{"kind":"sand","from":{"x":0,"y":417},"to":{"x":480,"y":411},"radius":22},{"kind":"sand","from":{"x":261,"y":584},"to":{"x":246,"y":563},"radius":24},{"kind":"belt","from":{"x":301,"y":560},"to":{"x":281,"y":511},"radius":17},{"kind":"bumper","from":{"x":300,"y":163},"to":{"x":300,"y":163},"radius":18}]},"plan":{"tailored":{"miss":{"hole":1,"number":1,"from":{"x":240,"y":620},"shot":{"aim":10,"power":25},"cup_distance":490,"cup_bearing":0,"rolled":252,"ending":"green","rest":{"x":284,"y":372}},"block":{"habit":"falls_short","studied":3,"evidence":[{"hole":1,"number":1,"from":{"x":240,"y":620},"shot":{"aim":10,"power":25},"cup_distance":490,"cup_bearing":0,"rolled":252,"ending":"green","rest":{"x":284,"y":372}},{"hole":1,"number":2,"from":{"x":284,"y":372},"shot":{"aim":25,"power":15},"cup_distance":246,"cup_bearing":-10,"rolled":151,"ending":"green","rest":{"x":348,"y":235}}],"favorite":{"hole":1,"number":2,"from":{"x":284,"y":372},"shot":{"aim":25,"power":15},"cup_distance":246,"cup_bearing":-10,"rolled":151,"ending":"green","rest":{"x":348,"y":235}}}}}},"strokes":[{"hole":2,"number":1,"from":{"x":361,"y":602},"shot":{"aim":-20,"power":45},"cup_distance":389,"cup_bearing":-28,"rolled":273,"bank":"right","ending":"sand","rest":{"x":185,"y":401}},{"hole":2,"number":2,"from":{"x":185,"y":401},"shot":{"aim":0,"power":10},"cup_distance":143,"cup_bearing":-2,"rolled":78,"ending":"green","rest":{"x":185,"y":323}},{"hole":2,"number":3,"from":{"x":185,"y":323},"shot":{"aim":-5,"power":10},"cup_distance":65,"cup_bearing":-4,"rolled":54,"ending":"holed","rest":{"x":180,"y":269}}]},
{"number":3,"design":{"layout":{"outline":[{"x":244,"y":690},{"x":210,"y":656},{"x":210,"y":354},{"x":50,"y":274},{"x":50,"y":104},{"x":84,"y":70},{"x":396,"y":70},{"x":430,"y":104},{"x":430,"y":274},{"x":430,"y":354},{"x":430,"y":656},{"x":396,"y":690}],"tee":{"x":360,"y":602},"cup":{"x":291,"y":150},"pieces":[{"kind":"sand","from":{"x":0,"y":490},"to":{"x":480,"y":474},"radius":22},{"kind":"belt","from":{"x":266,"y":345},"to":{"x":269,"y":293},"radius":17},{"kind":"bumper","from":{"x":326,"y":379},"to":{"x":326,"y":379},"radius":18},{"kind":"sand","from":{"x":177,"y":194},"to":{"x":165,"y":178},"radius":26},{"kind":"bumper","from":{"x":349,"y":178},"to":{"x":349,"y":178},"radius":15}]},"plan":{"tailored":{"miss":{"hole":2,"number":1,"from":{"x":361,"y":602},"shot":{"aim":-20,"power":45},"cup_distance":389,"cup_bearing":-28,"rolled":273,"bank":"right","ending":"sand","rest":{"x":185,"y":401}},"block":{"habit":"falls_short","studied":6,"evidence":[{"hole":1,"number":1,"from":{"x":240,"y":620},"shot":{"aim":10,"power":25},"cup_distance":490,"cup_bearing":0,"rolled":252,"ending":"green","rest":{"x":284,"y":372}},{"hole":1,"number":2,"from":{"x":284,"y":372},"shot":{"aim":25,"power":15},"cup_distance":246,"cup_bearing":-10,"rolled":151,"ending":"green","rest":{"x":348,"y":235}},{"hole":2,"number":2,"from":{"x":185,"y":401},"shot":{"aim":0,"power":10},"cup_distance":143,"cup_bearing":-2,"rolled":78,"ending":"green","rest":{"x":185,"y":323}}],"favorite":{"hole":1,"number":1,"from":{"x":240,"y":620},"shot":{"aim":10,"power":25},"cup_distance":490,"cup_bearing":0,"rolled":252,"ending":"green","rest":{"x":284,"y":372}}}}}},"strokes":[{"hole":3,"number":1,"from":{"x":360,"y":602},"shot":{"aim":-20,"power":45},"cup_distance":457,"cup_bearing":-9,"rolled":603,"bank":"far","ending":"holed","rest":{"x":290,"y":139}}]},
{"number":4,"design":{"layout":{"outline":[{"x":174,"y":690},{"x":140,"y":656},{"x":140,"y":480},{"x":40,"y":360},{"x":40,"y":104},{"x":74,"y":70},{"x":406,"y":70},{"x":440,"y":104},{"x":440,"y":360},{"x":340,"y":480},{"x":340,"y":656},{"x":306,"y":690}],"tee":{"x":247,"y":604},"cup":{"x":397,"y":180},"pieces":[{"kind":"belt","from":{"x":247,"y":491},"to":{"x":270,"y":444},"radius":17},{"kind":"plank","from":{"x":383,"y":221},"to":{"x":337,"y":272},"radius":6},{"kind":"bumper","from":{"x":248,"y":119},"to":{"x":248,"y":119},"radius":16},{"kind":"bumper","from":{"x":332,"y":129},"to":{"x":332,"y":129},"radius":14}]},"plan":{"tailored":{"miss":{"hole":2,"number":2,"from":{"x":185,"y":401},"shot":{"aim":0,"power":10},"cup_distance":143,"cup_bearing":-2,"rolled":78,"ending":"green","rest":{"x":185,"y":323}}}},"conceded":"falls_short"},"strokes":[]}
]}
