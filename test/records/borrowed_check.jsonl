{"type":"charity","name":"clinic"}
{"type":"charity","name":"pantry"}
{"type":"charity","name":"shelter"}
{"type":"volunteer","name":"ann"}
{"type":"role","charity":"pantry","name":"driver","on":"2026-01-01","checks":[{"kind":"background","needed_for":"observing"}],"observations":0,"supervised_sessions":0}
{"type":"role","charity":"shelter","name":"driver","on":"2026-01-01","checks":[{"kind":"background","needed_for":"observing"}],"observations":0,"supervised_sessions":0}
{"type":"acceptance","charity":"pantry","issuer":"clinic","kind":"background","on":"2026-01-01"}
{"type":"acceptance","charity":"shelter","issuer":"pantry","kind":"background","on":"2026-01-01"}
{"type":"check","id":"C1","volunteer":"ann","issuer":"clinic","kind":"background","source":"agency","outcome":"passed","on":"2026-01-05"}
{"type":"consent","volunteer":"ann","issuer":"clinic","recipient":"pantry","subject":"background","on":"2026-01-06"}
{"type":"borrowing","id":"P1","copy_of":"C1","charity":"pantry","on":"2026-01-07"}
{"type":"consent","volunteer":"ann","issuer":"pantry","recipient":"shelter","subject":"background","on":"2026-01-08"}
{"type":"consent","volunteer":"ann","issuer":"clinic","recipient":"shelter","subject":"background","on":"2026-01-08"}
