{"holes":[
{"number":1,"design":{"layout":{"outline":[{"x":174,"y":690},{"x":140,"y":656},{"x":140,"y":470},{"x":40,"y":350},{"x":40,"y":104},{"x":74,"y":70},{"x":406,"y":70},{"x":440,"y":104},{"x":440,"y":350},{"x":340,"y":470},{"x":340,"y":656},{"x":306,"y":690}],"tee":{"x":240,"y":620},"cup":{"x":240,"y":130},"pieces":[{"kind":"plank","from":{"x":190,"y":300},"to":{"x":290,"y":300},"radius":6},{"kind":"bumper","from":{"x":125,"y":205},"to":{"x":125,"y":205},"radius":18},{"kind":"bumper","from":{"x":355,"y":205},"to":{"x":355,"y":205},"radius":18}]},"plan":"opening"},"strokes":[{"hole":1,"number":1,"from":{"x":240,"y":620},"shot":{"aim":-5,"power":32},"cup_distance":490,"cup_bearing":0,"rolled":317,"ending":"green","rest":{"x":212,"y":322}},{"hole":1,"number":2,"from":{"x":212,"y":322},"shot":{"aim":7,"power":20},"cup_distance":194,"cup_bearing":8,"rolled":138,"ending":"green","rest":{"x":232,"y":441}},{"hole":1,"number":3,"from":{"x":232,"y":441},"shot":{"aim":3,"power":12},"cup_distance":311,"cup_bearing":1,"rolled":121,"ending":"green","rest":{"x":238,"y":320}},{"hole":1,"number":4,"from":{"x":238,"y":320},"shot":{"aim":6,"power":9},"cup_distance":190,"cup_bearing":1,"rolled":64,"ending":"green","rest":{"x":246,"y":369}},{"hole":1,"number":5,"from":{"x":246,"y":369},"shot":{"aim":-3,"power":9},"cup_distance":239,"cup_bearing":-1,"rolled":79,"ending":"green","rest":{"x":242,"y":336}},{"hole":1,"number":6,"from":{"x":242,"y":336},"shot":{"aim":5,"power":12},"cup_distance":206,"cup_bearing":-1,"rolled":89,"ending":"green","rest":{"x":251,"y":378}},{"hole":1,"number":7,"from":{"x":251,"y":378},"shot":{"aim":-11,"power":21},"cup_distance":248,"cup_bearing":-3,"rolled":164,"ending":"green","rest":{"x":215,"y":408}},{"hole":1,"number":8,"from":{"x":215,"y":408},"shot":{"aim":11,"power":13},"cup_distance":279,"cup_bearing":5,"rolled":120,"ending":"green","rest":{"x":239,"y":336}}]},
{"number":2,"design":{"layout":{"outline":[{"x":84,"y":690},{"x":50,"y":656},{"x":50,"y":502},{"x":190,"y":322},{"x":190,"y":104},{"x":224,"y":70},{"x":396,"y":70},{"x":430,"y":104},{"x":430,"y":322},{"x":290,"y":502},{"x":290,"y":656},{"x":256,"y":690}],"tee":{"x":117,"y":617},"cup":{"x":309,"y":282},"pieces":[{"kind":"sand","from":{"x":0,"y":390},"to":{"x":480,"y":426},"radius":22},{"kind":"belt","from":{"x":128,"y":526},"to":{"x":139,"y":475},"radius":17},{"kind":"bumper","from":{"x":245,"y":117},"to":{"x":245,"y":117},"radius":15},{"kind":"bumper","from":{"x":378,"y":115},"to":{"x":378,"y":115},"radius":14},{"kind":"bumper","from":{"x":235,"y":500},"to":{"x":235,"y":500},"radius":18}]},"plan":{"tailored":{"miss":{"hole":1,"number":2,"from":{"x":212,"y":322},"shot":{"aim":7,"power":20},"cup_distance":194,"cup_bearing":8,"rolled":138,"ending":"green","rest":{"x":232,"y":441}},"block":{"habit":"falls_short","studied":8,"evidence":[{"hole":1,"number":1,"from":{"x":240,"y":620},"shot":{"aim":-5,"power":32},"cup_distance":490,"cup_bearing":0,"rolled":317,"ending":"green","rest":{"x":212,"y":322}},{"hole":1,"number":3,"from":{"x":232,"y":441},"shot":{"aim":3,"power":12},"cup_distance":311,"cup_bearing":1,"rolled":121,"ending":"green","rest":{"x":238,"y":320}},{"hole":1,"number":4,"from":{"x":238,"y":320},"shot":{"aim":6,"power":9},"cup_distance":190,"cup_bearing":1,"rolled":64,"ending":"green","rest":{"x":246,"y":369}},{"hole":1,"number":5,"from":{"x":246,"y":369},"shot":{"aim":-3,"power":9},"cup_distance":239,"cup_bearing":-1,"rolled":79,"ending":"green","rest":{"x":242,"y":336}},{"hole":1,"number":6,"from":{"x":242,"y":336},"shot":{"aim":5,"power":12},"cup_distance":206,"cup_bearing":-1,"rolled":89,"ending":"green","rest":{"x":251,"y":378}},{"hole":1,"number":7,"from":{"x":251,"y":378},"shot":{"aim":-11,"power":21},"cup_distance":248,"cup_bearing":-3,"rolled":164,"ending":"green","rest":{"x":215,"y":408}},{"hole":1,"number":8,"from":{"x":215,"y":408},"shot":{"aim":11,"power":13},"cup_distance":279,"cup_bearing":5,"rolled":120,"ending":"green","rest":{"x":239,"y":336}}],"favorite":{"hole":1,"number":1,"from":{"x":240,"y":620},"shot":{"aim":-5,"power":32},"cup_distance":490,"cup_bearing":0,"rolled":317,"ending":"green","rest":{"x":212,"y":322}}}}}},"strokes":[{"hole":2,"number":1,"from":{"x":117,"y":617},"shot":{"aim":31,"power":76},"cup_distance":386,"cup_bearing":30,"rolled":607,"bank":"right","ending":"green","rest":{"x":413,"y":101}},{"hole":2,"number":2,"from":{"x":413,"y":101},"shot":{"aim":-147,"power":49},"cup_distance":209,"cup_bearing":-150,"rolled":376,"ending":"sand","rest":{"x":208,"y":416}},{"hole":2,"number":3,"from":{"x":208,"y":416},"shot":{"aim":31,"power":44},"cup_distance":168,"cup_bearing":37,"rolled":336,"ending":"green","rest":{"x":380,"y":144}},{"hole":2,"number":4,"from":{"x":380,"y":144},"shot":{"aim":-156,"power":42},"cup_distance":155,"cup_bearing":-153,"rolled":304,"ending":"sand","rest":{"x":256,"y":422}},{"hole":2,"number":5,"from":{"x":256,"y":422},"shot":{"aim":17,"power":42},"cup_distance":150,"cup_bearing":21,"rolled":144,"ending":"holed","rest":{"x":298,"y":284}}]},
{"number":3,"design":{"layout":{"outline":[{"x":74,"y":690},{"x":40,"y":656},{"x":40,"y":482},{"x":125,"y":262},{"x":125,"y":104},{"x":159,"y":70},{"x":321,"y":70},{"x":355,"y":104},{"x":355,"y":262},{"x":440,"y":482},{"x":440,"y":656},{"x":406,"y":690}],"tee":{"x":113,"y":629},"cup":{"x":165,"y":166},"pieces":[{"kind":"water","from":{"x":0,"y":53},"to":{"x":480,"y":87},"radius":66},{"kind":"water","from":{"x":233,"y":591},"to":{"x":211,"y":586},"radius":32},{"kind":"plank","from":{"x":325,"y":342},"to":{"x":307,"y":276},"radius":6},{"kind":"bumper","from":{"x":141,"y":383},"to":{"x":141,"y":383},"radius":19},{"kind":"sand","from":{"x":326,"y":456},"to":{"x":321,"y":448},"radius":23},{"kind":"sand","from":{"x":211,"y":322},"to":{"x":211,"y":315},"radius":26},{"kind":"bumper","from":{"x":248,"y":194},"to":{"x":248,"y":194},"radius":19}]},"plan":{"tailored":{"miss":{"hole":2,"number":1,"from":{"x":117,"y":617},"shot":{"aim":31,"power":76},"cup_distance":386,"cup_bearing":30,"rolled":607,"bank":"right","ending":"green","rest":{"x":413,"y":101}},"block":{"habit":"hits_hard","studied":8,"evidence":[{"hole":2,"number":1,"from":{"x":117,"y":617},"shot":{"aim":31,"power":76},"cup_distance":386,"cup_bearing":30,"rolled":607,"bank":"right","ending":"green","rest":{"x":413,"y":101}},{"hole":2,"number":2,"from":{"x":413,"y":101},"shot":{"aim":-147,"power":49},"cup_distance":209,"cup_bearing":-150,"rolled":376,"ending":"sand","rest":{"x":208,"y":416}},{"hole":2,"number":3,"from":{"x":208,"y":416},"shot":{"aim":31,"power":44},"cup_distance":168,"cup_bearing":37,"rolled":336,"ending":"green","rest":{"x":380,"y":144}},{"hole":2,"number":4,"from":{"x":380,"y":144},"shot":{"aim":-156,"power":42},"cup_distance":155,"cup_bearing":-153,"rolled":304,"ending":"sand","rest":{"x":256,"y":422}}],"favorite":{"hole":2,"number":2,"from":{"x":413,"y":101},"shot":{"aim":-147,"power":49},"cup_distance":209,"cup_bearing":-150,"rolled":376,"ending":"sand","rest":{"x":208,"y":416}}}}}},"strokes":[{"hole":3,"number":1,"from":{"x":113,"y":629},"shot":{"aim":2,"power":50},"cup_distance":466,"cup_bearing":6,"rolled":424,"bank":"left","ending":"green","rest":{"x":204,"y":481}},{"hole":3,"number":2,"from":{"x":204,"y":481},"shot":{"aim":-17,"power":38},"cup_distance":317,"cup_bearing":-7,"rolled":365,"bank":"left","ending":"water","rest":{"x":204,"y":481}},{"hole":3,"number":3,"from":{"x":204,"y":481},"shot":{"aim":-1,"power":35},"cup_distance":317,"cup_bearing":-7,"rolled":186,"ending":"sand","rest":{"x":201,"y":295}},{"hole":3,"number":4,"from":{"x":201,"y":295},"shot":{"aim":-14,"power":18},"cup_distance":134,"cup_bearing":-16,"rolled":123,"ending":"holed","rest":{"x":171,"y":176}}]},
{"number":4,"design":{"layout":{"outline":[{"x":174,"y":690},{"x":140,"y":656},{"x":40,"y":413},{"x":40,"y":293},{"x":130,"y":104},{"x":164,"y":70},{"x":316,"y":70},{"x":350,"y":104},{"x":440,"y":293},{"x":440,"y":413},{"x":340,"y":656},{"x":306,"y":690}],"tee":{"x":241,"y":620},"cup":{"x":306,"y":191},"pieces":[{"kind":"water","from":{"x":159,"y":632},"to":{"x":160,"y":622},"radius":32},{"kind":"belt","from":{"x":146,"y":309},"to":{"x":190,"y":281},"radius":17},{"kind":"windmill","from":{"x":270,"y":431},"to":{"x":270,"y":431},"radius":28},{"kind":"bumper","from":{"x":292,"y":283},"to":{"x":292,"y":283},"radius":18},{"kind":"bumper","from":{"x":272,"y":352},"to":{"x":272,"y":352},"radius":17},{"kind":"bumper","from":{"x":252,"y":139},"to":{"x":252,"y":139},"radius":16}]},"plan":{"tailored":{"miss":{"hole":3,"number":2,"from":{"x":204,"y":481},"shot":{"aim":-17,"power":38},"cup_distance":317,"cup_bearing":-7,"rolled":365,"bank":"left","ending":"water","rest":{"x":204,"y":481}},"block":{"habit":"goes_straight","studied":8,"evidence":[{"hole":2,"number":2,"from":{"x":413,"y":101},"shot":{"aim":-147,"power":49},"cup_distance":209,"cup_bearing":-150,"rolled":376,"ending":"sand","rest":{"x":208,"y":416}},{"hole":2,"number":4,"from":{"x":380,"y":144},"shot":{"aim":-156,"power":42},"cup_distance":155,"cup_bearing":-153,"rolled":304,"ending":"sand","rest":{"x":256,"y":422}},{"hole":2,"number":5,"from":{"x":256,"y":422},"shot":{"aim":17,"power":42},"cup_distance":150,"cup_bearing":21,"rolled":144,"ending":"holed","rest":{"x":298,"y":284}},{"hole":3,"number":1,"from":{"x":113,"y":629},"shot":{"aim":2,"power":50},"cup_distance":466,"cup_bearing":6,"rolled":424,"bank":"left","ending":"green","rest":{"x":204,"y":481}},{"hole":3,"number":4,"from":{"x":201,"y":295},"shot":{"aim":-14,"power":18},"cup_distance":134,"cup_bearing":-16,"rolled":123,"ending":"holed","rest":{"x":171,"y":176}}],"favorite":{"hole":2,"number":2,"from":{"x":413,"y":101},"shot":{"aim":-147,"power":49},"cup_distance":209,"cup_bearing":-150,"rolled":376,"ending":"sand","rest":{"x":208,"y":416}}}}}},"strokes":[{"hole":4,"number":1,"from":{"x":241,"y":620},"shot":{"aim":4,"power":43},"cup_distance":434,"cup_bearing":9,"rolled":269,"ending":"green","rest":{"x":146,"y":487}},{"hole":4,"number":2,"from":{"x":146,"y":487},"shot":{"aim":33,"power":39},"cup_distance":336,"cup_bearing":28,"rolled":569,"bank":"right","ending":"green","rest":{"x":332,"y":179}},{"hole":4,"number":3,"from":{"x":332,"y":179},"shot":{"aim":-115,"power":10},"cup_distance":29,"cup_bearing":-115,"rolled":18,"ending":"holed","rest":{"x":316,"y":187}}]},
{"number":5,"design":{"layout":{"outline":[{"x":174,"y":690},{"x":140,"y":656},{"x":140,"y":509},{"x":40,"y":389},{"x":40,"y":104},{"x":74,"y":70},{"x":406,"y":70},{"x":440,"y":104},{"x":440,"y":389},{"x":340,"y":509},{"x":340,"y":656},{"x":306,"y":690}],"tee":{"x":195,"y":617},"cup":{"x":125,"y":256},"pieces":[{"kind":"water","from":{"x":288,"y":314},"to":{"x":289,"y":303},"radius":25},{"kind":"plank","from":{"x":232,"y":425},"to":{"x":214,"y":360},"radius":6},{"kind":"windmill","from":{"x":156,"y":418},"to":{"x":156,"y":418},"radius":28},{"kind":"bumper","from":{"x":308,"y":185},"to":{"x":308,"y":185},"radius":16},{"kind":"sand","from":{"x":376,"y":314},"to":{"x":367,"y":325},"radius":22}]},"plan":{"tailored":{"miss":{"hole":4,"number":1,"from":{"x":241,"y":620},"shot":{"aim":4,"power":43},"cup_distance":434,"cup_bearing":9,"rolled":269,"ending":"green","rest":{"x":146,"y":487}},"block":{"habit":"goes_straight","studied":8,"evidence":[{"hole":2,"number":5,"from":{"x":256,"y":422},"shot":{"aim":17,"power":42},"cup_distance":150,"cup_bearing":21,"rolled":144,"ending":"holed","rest":{"x":298,"y":284}},{"hole":3,"number":1,"from":{"x":113,"y":629},"shot":{"aim":2,"power":50},"cup_distance":466,"cup_bearing":6,"rolled":424,"bank":"left","ending":"green","rest":{"x":204,"y":481}},{"hole":3,"number":4,"from":{"x":201,"y":295},"shot":{"aim":-14,"power":18},"cup_distance":134,"cup_bearing":-16,"rolled":123,"ending":"holed","rest":{"x":171,"y":176}}],"favorite":{"hole":2,"number":5,"from":{"x":256,"y":422},"shot":{"aim":17,"power":42},"cup_distance":150,"cup_bearing":21,"rolled":144,"ending":"holed","rest":{"x":298,"y":284}}}}}},"strokes":[]}
]}
