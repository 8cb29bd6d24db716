{"type":"charity","name":"shelter"}
{"type":"volunteer","name":"ann"}
{"type":"role","charity":"shelter","name":"driver","on":"2025-01-01","checks":[{"kind":"reference","needed_for":"independent"}],"observations":0,"supervised_sessions":0}
{"type":"check","id":"S1","volunteer":"ann","issuer":"shelter","kind":"background","source":"\u3164 \u2800","outcome":"failed","on":"2026-02-01"}
