{"type":"charity","name":"shelter"}
{"type":"charity","name":"pantry"}
{"type":"charity","name":"clinic"}
{"type":"volunteer","name":"ann"}
{"type":"role","charity":"shelter","name":"driver","on":"2025-01-01","checks":[{"kind":"reference","needed_for":"observing","count":2},{"kind":"reference","needed_for":"observing","count":2,"valid_months":6}],"observations":0,"supervised_sessions":0}
{"type":"acceptance","charity":"shelter","issuer":"pantry","kind":"reference","on":"2025-01-01"}
{"type":"acceptance","charity":"shelter","issuer":"clinic","kind":"reference","on":"2025-01-01"}
{"type":"check","id":"P1","volunteer":"ann","issuer":"pantry","kind":"reference","source":"Dr Rao","outcome":"passed","on":"2025-03-01"}
{"type":"check","id":"P2","volunteer":"ann","issuer":"pantry","kind":"reference","source":"Mo","outcome":"passed","on":"2026-03-01"}
{"type":"check","id":"C1","volunteer":"ann","issuer":"clinic","kind":"reference","source":"Li","outcome":"passed","on":"2025-03-01"}
