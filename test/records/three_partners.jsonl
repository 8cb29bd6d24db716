{"type":"charity","name":"shelter"}
{"type":"charity","name":"zoo"}
{"type":"charity","name":"pantry"}
{"type":"charity","name":"clinic"}
{"type":"volunteer","name":"ann"}
{"type":"role","charity":"shelter","name":"driver","on":"2025-01-01","checks":[{"kind":"reference","needed_for":"observing","count":3}],"observations":0,"supervised_sessions":0}
{"type":"acceptance","charity":"shelter","issuer":"zoo","kind":"reference","on":"2025-01-01"}
{"type":"acceptance","charity":"shelter","issuer":"pantry","kind":"reference","on":"2025-01-01"}
{"type":"acceptance","charity":"shelter","issuer":"clinic","kind":"reference","on":"2025-01-01"}
{"type":"check","id":"S1","volunteer":"ann","issuer":"shelter","kind":"reference","source":"Dr Rao","outcome":"passed","on":"2026-01-05"}
{"type":"check","id":"Z1","volunteer":"ann","issuer":"zoo","kind":"reference","source":"Mo","outcome":"passed","on":"2026-01-06"}
{"type":"check","id":"Z2","volunteer":"ann","issuer":"zoo","kind":"reference","source":"Li","outcome":"passed","on":"2026-01-07"}
{"type":"check","id":"Z3","volunteer":"ann","issuer":"zoo","kind":"reference","source":"Jo","outcome":"passed","on":"2026-01-08"}
{"type":"check","id":"P1","volunteer":"ann","issuer":"pantry","kind":"reference","source":"Mo","outcome":"passed","on":"2026-01-09"}
{"type":"check","id":"C1","volunteer":"ann","issuer":"clinic","kind":"reference","source":"dr rao","outcome":"passed","on":"2026-01-10"}
