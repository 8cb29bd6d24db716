{"type":"charity","name":"shelter"}
{"type":"charity","name":"pantry"}
{"type":"volunteer","name":"ann"}
{"type":"role","charity":"shelter","name":"driver","on":"2025-01-01","checks":[{"kind":"reference","needed_for":"independent","valid_months":12}],"observations":0,"supervised_sessions":0}
{"type":"role","charity":"shelter","name":"cook","on":"2025-01-01","checks":[{"kind":"reference","needed_for":"observing","count":2}],"observations":0,"supervised_sessions":0}
{"type":"acceptance","charity":"shelter","issuer":"pantry","kind":"reference","on":"2025-01-01"}
{"type":"check","id":"S1","volunteer":"ann","issuer":"shelter","kind":"reference","source":"Dr Rao","outcome":"passed","on":"2025-02-01"}
{"type":"check","id":"S2","volunteer":"ann","issuer":"shelter","kind":"reference","source":"Mo","outcome":"passed","on":"2025-02-01"}
{"type":"check","id":"P1","volunteer":"ann","issuer":"pantry","kind":"reference","source":"Li","outcome":"failed","on":"2025-09-01"}
{"type":"check","id":"P2","volunteer":"ann","issuer":"pantry","kind":"reference","source":"Kay","outcome":"passed","on":"2026-03-01"}
