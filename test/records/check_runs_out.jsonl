{"type":"charity","name":"pantry"}
{"type":"charity","name":"shelter"}
{"type":"volunteer","name":"ann"}
{"type":"role","charity":"pantry","name":"driver","on":"2025-01-01","checks":[{"kind":"background","needed_for":"observing","valid_months":36}],"observations":0,"supervised_sessions":0}
{"type":"role","charity":"shelter","name":"driver","on":"2025-01-01","checks":[{"kind":"background","needed_for":"observing","valid_months":12}],"observations":0,"supervised_sessions":0}
{"type":"role","charity":"shelter","name":"cook","on":"2025-01-01","checks":[{"kind":"reference","needed_for":"observing"}],"observations":0,"supervised_sessions":0}
{"type":"acceptance","charity":"shelter","issuer":"pantry","kind":"background","on":"2025-01-01"}
{"type":"check","id":"P1","volunteer":"ann","issuer":"pantry","kind":"background","source":"agency","outcome":"passed","on":"2025-08-30","until":"2026-08-30"}
{"type":"consent","volunteer":"ann","issuer":"pantry","recipient":"shelter","subject":"background","on":"2026-01-01"}
