{"type":"charity","name":"shelter"}
{"type":"volunteer","name":"Ayşe Yılmaz"}
{"type":"role","charity":"shelter","name":"driver","on":"2025-01-01","checks":[{"kind":"reference","needed_for":"independent"}],"observations":0,"supervised_sessions":0}
{"type":"check","id":"S1","volunteer":"Ayşe Yılmaz","issuer":"shelter","kind":"reference","source":"AYŞE YILMAZ","outcome":"passed","on":"2026-02-01"}
