{"type":"charity","name":"shelter"}
{"type":"volunteer","name":"ann"}
{"type":"volunteer","name":"bob"}
{"type":"role","charity":"shelter","name":"sorter","on":"2026-01-01","checks":[],"observations":0,"supervised_sessions":1}
{"type":"role","charity":"shelter","name":"packer","on":"2026-01-01","checks":[],"observations":0,"supervised_sessions":1,"sessions_from":[{"charity":"shelter","role":"sorter"}]}
{"type":"appointment","volunteer":"bob","charity":"shelter","role":"sorter","on":"2026-01-01"}
{"type":"session","id":"1","volunteer":"ann","supervisor":"bob","charity":"shelter","role":"sorter","kind":"supervised","on":"2026-04-01"}
