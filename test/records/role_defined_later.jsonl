{"type":"charity","name":"pantry"}
{"type":"charity","name":"shelter"}
{"type":"volunteer","name":"ann"}
{"type":"volunteer","name":"bob"}
{"type":"role","charity":"shelter","name":"driver","on":"2026-01-01","checks":[{"kind":"reference","needed_for":"observing"}],"observations":0,"supervised_sessions":0,"sessions_from":[{"charity":"pantry","role":"driver"}]}
{"type":"role","charity":"pantry","name":"driver","on":"2027-01-01","checks":[],"observations":1,"supervised_sessions":2,"sessions_from":[{"charity":"shelter","role":"driver"}]}
{"type":"check","id":"R1","volunteer":"ann","issuer":"shelter","kind":"reference","source":"Bob","outcome":"passed","on":"2026-01-05"}
