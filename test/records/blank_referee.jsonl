{"type":"charity","name":"shelter"}
{"type":"volunteer","name":"ann"}
{"type":"role","charity":"shelter","name":"driver","on":"2025-01-01","checks":[{"kind":"reference","needed_for":"independent","count":2}],"observations":0,"supervised_sessions":0}
{"type":"check","id":"S1","volunteer":"ann","issuer":"shelter","kind":"reference","source":"Dr Rao","outcome":"passed","on":"2026-02-01"}
{"type":"check","id":"S2","volunteer":"ann","issuer":"shelter","kind":"reference","source":"\u200b","outcome":"passed","on":"2026-02-01"}
