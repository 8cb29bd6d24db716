{"type":"charity","name":"shelter"}
{"type":"charity","name":"pantry"}
{"type":"charity","name":"clinic"}
{"type":"charity","name":"zoo"}
{"type":"volunteer","name":"ann"}
{"type":"role","charity":"shelter","name":"driver","on":"2025-01-01","checks":[{"kind":"background","needed_for":"observing","valid_months":12},{"kind":"reference","needed_for":"independent","count":2}],"observations":0,"supervised_sessions":0}
{"type":"acceptance","charity":"shelter","issuer":"pantry","kind":"background","on":"2025-01-01"}
{"type":"acceptance","charity":"shelter","issuer":"zoo","kind":"reference","on":"2025-01-01"}
{"type":"check","id":"P1","volunteer":"ann","issuer":"pantry","kind":"background","source":"agency","outcome":"passed","on":"2025-06-01"}
{"type":"check","id":"C1","volunteer":"ann","issuer":"clinic","kind":"background","source":"agency","outcome":"passed","on":"2026-03-01"}
{"type":"check","id":"S1","volunteer":"ann","issuer":"shelter","kind":"reference","source":"Dr Rao","outcome":"passed","on":"2026-01-05"}
{"type":"check","id":"Z1","volunteer":"ann","issuer":"zoo","kind":"reference","source":"Mo","outcome":"failed","on":"2026-02-01"}
{"type":"check","id":"Z2","volunteer":"ann","issuer":"zoo","kind":"reference","source":"Li","outcome":"passed","on":"2026-03-01"}
