{"type":"charity","name":"pantry"}
{"type":"charity","name":"shelter"}
{"type":"volunteer","name":"bob"}
{"type":"role","charity":"pantry","name":"driver","on":"2025-01-01","checks":[{"kind":"background","needed_for":"observing"}],"observations":1,"supervised_sessions":2,"max_days_away":14}
{"type":"check","id":"P1","volunteer":"bob","issuer":"pantry","kind":"background","source":"agency","outcome":"passed","on":"2026-01-05"}
{"type":"appointment","volunteer":"bob","charity":"pantry","role":"driver","on":"2026-01-05"}
{"type":"away","volunteer":"bob","on":"2026-06-10","until":"2026-06-23"}
{"type":"away","volunteer":"bob","on":"2026-07-01","until":"2026-07-20"}
