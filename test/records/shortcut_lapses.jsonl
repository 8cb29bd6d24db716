{"type":"charity","name":"shelter"}
{"type":"charity","name":"pantry"}
{"type":"volunteer","name":"ann"}
{"type":"role","charity":"shelter","name":"driver","on":"2025-01-01","checks":[{"kind":"background","needed_for":"observing","valid_months":12},{"kind":"reference","needed_for":"independent","valid_months":6}],"observations":0,"supervised_sessions":0}
{"type":"acceptance","charity":"shelter","issuer":"pantry","kind":"background","on":"2025-01-01"}
{"type":"acceptance","charity":"shelter","issuer":"pantry","kind":"reference","on":"2025-01-01"}
{"type":"check","id":"S1","volunteer":"ann","issuer":"shelter","kind":"background","source":"agency","outcome":"passed","on":"2025-07-15"}
{"type":"check","id":"P1","volunteer":"ann","issuer":"pantry","kind":"background","source":"agency","outcome":"passed","on":"2026-03-01"}
{"type":"check","id":"P2","volunteer":"ann","issuer":"pantry","kind":"reference","source":"Dr Rao","outcome":"passed","on":"2026-01-01"}
