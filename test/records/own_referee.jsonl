{"type":"charity","name":"pantry"}
{"type":"volunteer","name":"ann"}
{"type":"role","charity":"pantry","name":"driver","on":"2026-01-01","checks":[{"kind":"reference","needed_for":"observing"}],"observations":0,"supervised_sessions":0}
{"type":"check","id":"R1","volunteer":"ann","issuer":"pantry","kind":"reference","source":"Ann","outcome":"passed","on":"2026-01-05"}
