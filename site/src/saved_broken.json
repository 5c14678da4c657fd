{"holes":[
{"number":1,"design":{"layout":{"outline":[{"x":174,"y":690},{"x":140,"y":656},{"x":140,"y":470},{"x":40,"y":350},{"x":40,"y":104},{"x":74,"y":70},{"x":406,"y":70},{"x":440,"y":104},{"x":440,"y":350},{"x":340,"y":470},{"x":340,"y":656},{"x":306,"y":690}],"tee":{"x":240,"y":620},"cup":{"x":240,"y":130},"pieces":[{"kind":"plank","from":{"x":190,"y":300},"to":{"x":290,"y":300},"radius":6},{"kind":"bumper","from":{"x":125,"y":205},"to":{"x":125,"y":205},"radius":18},{"kind":"bumper","from":{"x":355,"y":205},"to":{"x":355,"y":205},"radius":18}]},"plan":"opening"},"strokes":[{"hole":1,"number":1,"from":{"x":240,"y":620},"shot":{"aim":10,"power":25},"cup_distance":490,"cup_bearing":0,"rolled":252,"ending":"green","rest":{"x":284,"y":372}},{"hole":1,"number":2,"from":{"x":284,"y":372},"shot":{"aim":25,"power":15},"cup_distance":246,"cup_bearing":-10,"rolled":151,"ending":"green","rest":{"x":348,"y":235}},{"hole":1,"number":3,"from":{"x":348,"y":235},"shot":{"aim":-40,"power":30},"cup_distance":151,"cup_bearing":-46,"rolled":142,"ending":"holed","rest":{"x":240,"y":142}}]},
{"number":2,"design":{"layout":{"outline":[{"x":214,"y":690},{"x":180,"y":656},{"x":50,"y":487},{"x":50,"y":307},{"x":180,"y":104},{"x":214,"y":70},{"x":396,"y":70},{"x":430,"y":104},{"x":310,"y":307},{"x":310,"y":487},{"x":430,"y":656},{"x":396,"y":690}],"tee":{"x":361,"y":602},"cup":{"x":180,"y":258},"pieces":[{"kind":"sand","from":{"x":0,"y":417},"to":{"x":480,"y":411},"radius":22},{"kind":"sand","from":{"x":261,"y":584},"to":{"x":246,"y":563},"radius":24},{"kind":"belt","from":{"x":301,"y":560},"to":{"x":281,"y":511},"radius":17},{"kind":"bumper","from":{"x":300,"y":163},"to":{"x":300,"y":163},"radius":18}]},"plan":{"tailored":{"miss":{"hole":1,"number":1,"from":{"x":240,"y":620},"shot":{"aim":10,"power":25},"cup_distance":490,"cup_bearing":0,"rolled":252,"ending":"green","rest":{"x":284,"y":372}},"block":{"habit":"falls_short","studied":3,"evidence":[{"hole":1,"number":1,"from":{"x":240,"y":620},"shot":{"aim":10,"power":25},"cup_distance":490,"cup_bearing":0,"rolled":252,"ending":"green","rest":{"x":284,"y":372}},{"hole":1,"number":2,"from":{"x":284,"y":372},"shot":{"aim":25,"power":15},"cup_distance":246,"cup_bearing":-10,"rolled":151,"ending":"green","rest":{"x":348,"y":235}}],"favorite":{"hole":1,"number":2,"from":{"x":284,"y":372},"shot":{"aim":25,"power":15},"cup_distance":246,"cup_bearing":-10,"rolled":151,"ending":"green","rest":{"x":348,"y":235}}}}}},"strokes":[{"hole":2,"number":1,"from":{"x":361,"y":602},"shot":{"aim":10,"power":25},"cup_distance":389,"cup_bearing":-28,"rolled":401,"bank":"right","ending":"holed","rest":{"x":184,"y":269}}]},
{"number":3,"design":{"layout":{"outline":[{"x":84,"y":690},{"x":50,"y":656},{"x":50,"y":349},{"x":50,"y":269},{"x":50,"y":104},{"x":84,"y":70},{"x":396,"y":70},{"x":430,"y":104},{"x":430,"y":269},{"x":270,"y":349},{"x":270,"y":656},{"x":236,"y":690}],"tee":{"x":107,"y":613},"cup":{"x":223,"y":278},"pieces":[{"kind":"sand","from":{"x":0,"y":446},"to":{"x":480,"y":446},"radius":22},{"kind":"belt","from":{"x":141,"y":540},"to":{"x":169,"y":497},"radius":17},{"kind":"bumper","from":{"x":322,"y":175},"to":{"x":322,"y":175},"radius":19},{"kind":"bumper","from":{"x":139,"y":140},"to":{"x":139,"y":140},"radius":18},{"kind":"bumper","from":{"x":185,"y":230},"to":{"x":185,"y":230},"radius":14},{"kind":"bumper","from":{"x":120,"y":360},"to":{"x":120,"y":360},"radius":17}]},"plan":{"tailored":{"miss":{"hole":1,"number":2,"from":{"x":284,"y":372},"shot":{"aim":25,"power":15},"cup_distance":246,"cup_bearing":-10,"rolled":151,"ending":"green","rest":{"x":348,"y":235}},"block":{"habit":"falls_short","studied":4,"evidence":[{"hole":1,"number":1,"from":{"x":240,"y":620},"shot":{"aim":10,"power":25},"cup_distance":490,"cup_bearing":0,"rolled":252,"ending":"green","rest":{"x":284,"y":372}},{"hole":1,"number":2,"from":{"x":284,"y":372},"shot":{"aim":25,"power":15},"cup_distance":246,"cup_bearing":-10,"rolled":151,"ending":"green","rest":{"x":348,"y":235}}],"favorite":{"hole":1,"number":1,"from":{"x":240,"y":620},"shot":{"aim":10,"power":25},"cup_distance":490,"cup_bearing":0,"rolled":252,"ending":"green","rest":{"x":284,"y":372}}}}}},"strokes":[]}
]}
