{"type":"charity","name":"shelter"}
{"type":"charity","name":"pantry"}
{"type":"charity","name":"clinic"}
{"type":"charity","name":"zoo"}
{"type":"volunteer","name":"ann"}
{"type":"role","charity":"shelter","name":"driver","on":"2025-01-01","checks":[{"kind":"reference","needed_for":"independent","count":3}],"observations":0,"supervised_sessions":0}
{"type":"acceptance","charity":"shelter","issuer":"pantry","kind":"reference","on":"2025-01-01"}
{"type":"acceptance","charity":"shelter","issuer":"clinic","kind":"reference","on":"2025-01-01"}
{"type":"acceptance","charity":"shelter","issuer":"zoo","kind":"reference","on":"2025-01-01"}
{"type":"check","id":"S1","volunteer":"ann","issuer":"shelter","kind":"reference","source":"Dr Rao","outcome":"passed","on":"2026-02-01","until":"2026-06-30"}
{"type":"check","id":"P1","volunteer":"ann","issuer":"pantry","kind":"reference","source":"Li","outcome":"failed","on":"2025-03-01"}
{"type":"check","id":"P2","volunteer":"ann","issuer":"pantry","kind":"reference","source":"Kay","outcome":"passed","on":"2026-03-01"}
{"type":"revocation","id":"P1","on":"2026-06-15"}
{"type":"check","id":"C1","volunteer":"ann","issuer":"clinic","kind":"background","source":"agency","outcome":"failed","on":"2025-03-01"}
{"type":"check","id":"C2","volunteer":"ann","issuer":"clinic","kind":"reference","source":"Mo","outcome":"passed","on":"2026-03-01"}
{"type":"check","id":"Z1","volunteer":"ann","issuer":"zoo","kind":"reference","source":"Sam","outcome":"failed","on":"2025-03-01","until":"2025-12-31"}
{"type":"check","id":"Z2","volunteer":"ann","issuer":"zoo","kind":"reference","source":"Jo","outcome":"passed","on":"2026-03-01"}
