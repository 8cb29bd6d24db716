{"type":"charity","name":"shelter"}
{"type":"volunteer","name":"ann"}
{"type":"volunteer","name":"bob"}
{"type":"role","charity":"shelter","name":"driver","on":"2026-01-01","checks":[{"kind":"reference","needed_for":"independent"}],"observations":0,"supervised_sessions":1}
{"type":"appointment","volunteer":"bob","charity":"shelter","role":"driver","on":"2026-01-01"}
{"type":"check","id":"B1","volunteer":"bob","issuer":"shelter","kind":"reference","source":"Mo","outcome":"passed","on":"2026-01-02"}
{"type":"check","id":"7","volunteer":"ann","issuer":"shelter","kind":"reference","source":"Dr Rao","outcome":"passed","on":"2026-02-01"}
{"type":"session","id":"7","volunteer":"ann","supervisor":"bob","charity":"shelter","role":"driver","kind":"supervised","on":"2026-03-01"}
{"type":"revocation","id":"7","on":"2026-04-01"}
{"type":"check","id":"8","volunteer":"ann","issuer":"shelter","kind":"background","source":"agency","outcome":"failed","on":"2026-02-15"}
