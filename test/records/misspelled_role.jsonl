{"type":"charity","name":"pantry"}
{"type":"charity","name":"shelter"}
{"type":"volunteer","name":"ann"}
{"type":"role","charity":"shelter","name":"driver","on":"2026-01-01","checks":[],"observations":1,"supervised_sessions":3,"sessions_from":[{"charity":"pantry","role":"drivr"}]}
{"type":"role","charity":"pantry","name":"driver","on":"2026-01-01","checks":[],"observations":1,"supervised_sessions":2}
{"type":"role","charity":"shelter","name":"drivr","on":"2026-01-01","checks":[],"observations":0,"supervised_sessions":0}
