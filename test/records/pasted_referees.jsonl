{"type":"charity","name":"shelter"}
{"type":"volunteer","name":"ann"}
{"type":"role","charity":"shelter","name":"driver","on":"2025-01-01","checks":[{"kind":"reference","needed_for":"independent","count":2}],"observations":0,"supervised_sessions":0}
{"type":"check","id":"S1","volunteer":"ann","issuer":"shelter","kind":"reference","source":"Dr Rao","outcome":"passed","on":"2026-02-01"}
{"type":"check","id":"S2","volunteer":"ann","issuer":"shelter","kind":"reference","source":"Dr Rao\u200e","outcome":"passed","on":"2026-02-01"}
{"type":"check","id":"S3","volunteer":"ann","issuer":"shelter","kind":"reference","source":"\u202aDr Rao\u202c","outcome":"passed","on":"2026-02-01"}
{"type":"check","id":"S4","volunteer":"ann","issuer":"shelter","kind":"reference","source":"Dr\u2800Rao\u2800","outcome":"passed","on":"2026-02-01"}
