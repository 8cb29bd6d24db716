{"type":"charity","name":"shelter"}
{"type":"charity","name":"pantry"}
{"type":"volunteer","name":"ann"}
{"type":"role","charity":"shelter","name":"driver","on":"2025-01-01","checks":[{"kind":"reference","needed_for":"independent","count":3}],"observations":0,"supervised_sessions":0}
{"type":"acceptance","charity":"shelter","issuer":"pantry","kind":"reference","on":"2025-01-01"}
{"type":"check","id":"P1","volunteer":"ann","issuer":"pantry","kind":"reference","source":"Dr Rao","outcome":"passed","on":"2026-01-05"}
{"type":"check","id":"P2","volunteer":"ann","issuer":"pantry","kind":"reference","source":"Mo","outcome":"passed","on":"2026-01-06"}
{"type":"consent","volunteer":"ann","issuer":"pantry","recipient":"shelter","subject":"reference","on":"2026-02-01","until":"2026-06-30"}
