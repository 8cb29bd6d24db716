{"type":"charity","name":"pantry"}
{"type":"charity","name":"shelter"}
{"type":"volunteer","name":"ann"}
{"type":"volunteer","name":"bob"}
{"type":"role","charity":"pantry","name":"driver","on":"2025-01-01","checks":[{"kind":"background","needed_for":"observing","valid_months":12}],"observations":1,"supervised_sessions":1,"sessions_valid_months":6}
{"type":"role","charity":"pantry","name":"driver","on":"2026-08-01","checks":[{"kind":"background","needed_for":"observing","valid_months":12},{"kind":"reference","needed_for":"independent"}],"observations":1,"supervised_sessions":1,"sessions_valid_months":6}
{"type":"check","id":"P1","volunteer":"bob","issuer":"pantry","kind":"background","source":"agency","outcome":"passed","on":"2025-12-01"}
{"type":"appointment","volunteer":"bob","charity":"pantry","role":"driver","on":"2025-12-01"}
{"type":"check","id":"P2","volunteer":"ann","issuer":"pantry","kind":"background","source":"agency","outcome":"passed","on":"2025-06-20"}
{"type":"check","id":"P3","volunteer":"ann","issuer":"pantry","kind":"background","source":"agency","outcome":"passed","on":"2026-05-20"}
{"type":"session","id":"1","volunteer":"ann","supervisor":"bob","charity":"pantry","role":"driver","kind":"observation","on":"2026-01-10"}
{"type":"session","id":"2","volunteer":"ann","supervisor":"bob","charity":"pantry","role":"driver","kind":"supervised","on":"2026-06-01"}
{"type":"session","id":"3","volunteer":"ann","supervisor":"bob","charity":"pantry","role":"driver","kind":"observation","on":"2026-07-01"}
{"type":"check","id":"P4","volunteer":"ann","issuer":"pantry","kind":"reference","source":"Dr Rao","outcome":"passed","on":"2026-07-20"}
