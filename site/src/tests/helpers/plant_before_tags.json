{"edition":{"restarts":0,"shapes":[
{"face":"round","start":0,"step":10000,"last":20},
{"face":"round","start":0,"step":200,"last":25},
{"face":"round","start":0,"step":50,"last":28},
{"face":"upright","start":0,"step":200,"last":20},
{"face":"round","start":0,"step":500,"last":20},
{"face":"round","start":0,"step":500,"last":20},
{"face":"fan","start":0,"step":5,"last":20},
{"face":"round","start":0,"step":100,"last":25},
{"face":"fan","start":0,"step":1000,"last":20},
{"face":"round","start":0,"step":1000,"last":20},
{"face":"fan","start":0,"step":25,"last":20},
{"face":"round","start":400,"step":20,"last":30}
]},"logbook":{"standing":{"level":4,"is_halfway":false},"entries":[
{"conditions":{"level":5,"is_bare":false},"marks":{"findings":[
{"place":"a1","instrument":{"plant":["a1","ones"]},"outcome":"quiet"},
{"place":"a2","instrument":{"plant":["a2","twos"]},"outcome":"quiet"},
{"place":"a3","instrument":{"plant":["a3","fives"]},"outcome":"quiet"},
{"place":"a4","instrument":{"plant":["a4","twos"]},"outcome":"quiet"},
{"place":"b1","instrument":{"plant":["b1","fives"]},"outcome":"quiet"},
{"place":"b2","instrument":{"plant":["b2","fives"]},"outcome":"quiet"},
{"place":"b3","instrument":{"plant":["b3","fives"]},"outcome":"quiet"},
{"place":"b4","instrument":{"plant":["b4","ones"]},"outcome":"quiet"},
{"place":"c1","instrument":{"plant":["c1","ones"]},"outcome":"quiet"},
{"place":"c2","instrument":{"plant":["c2","ones"]},"outcome":"quiet"},
{"place":"c3","instrument":{"plant":["c3","quarters"]},"outcome":"quiet"},
{"place":"c4","instrument":{"plant":["c4","twos"]},"outcome":"missed"}
]}}
]}}
