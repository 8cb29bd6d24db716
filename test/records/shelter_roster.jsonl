{"type":"charity","name":"pantry"}
{"type":"charity","name":"shelter"}
{"type":"volunteer","name":"zoe"}
{"type":"volunteer","name":"fay"}
{"type":"volunteer","name":"eve"}
{"type":"volunteer","name":"dan"}
{"type":"volunteer","name":"cy"}
{"type":"volunteer","name":"bob"}
{"type":"volunteer","name":"ann"}
{"type":"role","charity":"shelter","name":"driver","on":"2025-01-01","checks":[{"kind":"background","needed_for":"observing","valid_months":12}],"observations":1,"supervised_sessions":1}
{"type":"role","charity":"shelter","name":"cook","on":"2025-01-01","checks":[{"kind":"reference","needed_for":"observing"}],"observations":0,"supervised_sessions":0}
{"type":"role","charity":"shelter","name":"walker","on":"2026-07-01","checks":[],"observations":0,"supervised_sessions":0}
{"type":"acceptance","charity":"shelter","issuer":"pantry","kind":"background","on":"2025-01-01"}
{"type":"check","id":"S1","volunteer":"zoe","issuer":"shelter","kind":"background","source":"agency","outcome":"passed","on":"2025-07-15"}
{"type":"appointment","volunteer":"zoe","charity":"shelter","role":"driver","on":"2025-07-15"}
{"type":"check","id":"S2","volunteer":"bob","issuer":"shelter","kind":"background","source":"agency","outcome":"passed","on":"2026-01-10"}
{"type":"session","id":"1","volunteer":"bob","supervisor":"zoe","charity":"shelter","role":"driver","kind":"observation","on":"2026-02-01"}
{"type":"check","id":"S3","volunteer":"cy","issuer":"shelter","kind":"background","source":"agency","outcome":"passed","on":"2026-03-01"}
{"type":"check","id":"P1","volunteer":"ann","issuer":"pantry","kind":"background","source":"agency","outcome":"passed","on":"2026-03-01"}
{"type":"consent","volunteer":"ann","issuer":"pantry","recipient":"shelter","subject":"background","on":"2026-04-01"}
{"type":"check","id":"S4","volunteer":"dan","issuer":"shelter","kind":"background","source":"agency","outcome":"passed","on":"2025-03-01"}
{"type":"session","id":"2","volunteer":"dan","supervisor":"zoe","charity":"shelter","role":"driver","kind":"observation","on":"2025-09-01"}
{"type":"check","id":"P2","volunteer":"eve","issuer":"pantry","kind":"background","source":"agency","outcome":"passed","on":"2026-03-01"}
{"type":"consent","volunteer":"eve","issuer":"pantry","recipient":"shelter","subject":"background","on":"2026-06-15"}
{"type":"check","id":"S5","volunteer":"fay","issuer":"shelter","kind":"background","source":"agency","outcome":"passed","on":"2025-02-01"}
