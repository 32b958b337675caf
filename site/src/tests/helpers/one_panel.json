{"logbook":{"standing":{"level":1,"is_halfway":false},"entries":[
{"conditions":{"level":1,"is_bare":false},"marks":{"findings":[
{"place":"a1","instrument":"flow","outcome":"quiet"},
{"place":"a2","instrument":"conductivity","outcome":"quiet"},
{"place":"a3","instrument":"tank_level","outcome":"quiet"},
{"place":"a4","instrument":"uv_dose","outcome":"quiet"},
{"place":"b1","instrument":"temperature","outcome":"caught"},
{"place":"b2","instrument":"sludge","outcome":"quiet"},
{"place":"b3","instrument":"pressure","outcome":"quiet"},
{"place":"b4","instrument":"ph","outcome":"quiet"},
{"place":"c1","instrument":"head_loss","outcome":"quiet"},
{"place":"c2","instrument":"chlorine","outcome":"quiet"},
{"place":"c3","instrument":"turbidity","outcome":"quiet"},
{"place":"c4","instrument":"oxygen","outcome":"quiet"}
],"check":{"instrument":"temperature","verdict":{"misread":"unexplained"}}}}
]},"prefers_bare_dials":false}
