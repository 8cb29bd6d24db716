{"type":"charity","name":"pantry"}
{"type":"charity","name":"shelter"}
{"type":"volunteer","name":"ann"}
{"type":"charity","name":"clinic"}
{"type":"role","charity":"shelter","name":"driver","on":"2025-01-01","checks":[{"kind":"background","needed_for":"observing"}],"observations":0,"supervised_sessions":0}
{"type":"acceptance","charity":"shelter","issuer":"pantry","kind":"background","on":"2025-01-01"}
{"type":"check","id":"P1","volunteer":"ann","issuer":"pantry","kind":"background","source":"agency","outcome":"passed","on":"2026-01-05"}
{"type":"consent","volunteer":"ann","issuer":"pantry","recipient":"shelter","subject":"background","on":"2026-02-01","until":"2026-06-30"}
{"type":"consent","volunteer":"ann","issuer":"pantry","recipient":"shelter","subject":"background","on":"2026-07-10"}
{"type":"check","id":"C1","volunteer":"ann","issuer":"clinic","kind":"background","source":"agency","outcome":"failed","on":"2026-03-01"}
{"type":"consent","volunteer":"ann","issuer":"clinic","recipient":"shelter","subject":"background","on":"2026-08-01"}
