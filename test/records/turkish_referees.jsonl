{"type":"charity","name":"shelter"}
{"type":"volunteer","name":"ann"}
{"type":"role","charity":"shelter","name":"driver","on":"2025-01-01","checks":[{"kind":"reference","needed_for":"independent","count":5}],"observations":0,"supervised_sessions":0}
{"type":"check","id":"S1","volunteer":"ann","issuer":"shelter","kind":"reference","source":"Ayşe Yılmaz","outcome":"passed","on":"2026-02-01"}
{"type":"check","id":"S2","volunteer":"ann","issuer":"shelter","kind":"reference","source":"AYŞE YILMAZ","outcome":"passed","on":"2026-02-01"}
{"type":"check","id":"S3","volunteer":"ann","issuer":"shelter","kind":"reference","source":"İpek","outcome":"passed","on":"2026-02-01"}
{"type":"check","id":"S4","volunteer":"ann","issuer":"shelter","kind":"reference","source":"ipek","outcome":"passed","on":"2026-02-01"}
{"type":"check","id":"S5","volunteer":"ann","issuer":"shelter","kind":"reference","source":"I\u0307PEK","outcome":"passed","on":"2026-02-01"}
{"type":"check","id":"S6","volunteer":"ann","issuer":"shelter","kind":"reference","source":"Lía","outcome":"passed","on":"2026-02-01"}
{"type":"check","id":"S7","volunteer":"ann","issuer":"shelter","kind":"reference","source":"Lia","outcome":"passed","on":"2026-02-01"}
