{"type":"charity","name":"pantry"}
{"type":"charity","name":"shelter"}
{"type":"volunteer","name":"ann"}
{"type":"volunteer","name":"bob"}
{"type":"volunteer","name":"cy"}
{"type":"volunteer","name":"di"}
{"type":"role","charity":"pantry","name":"driver","on":"2026-01-01","checks":[],"observations":0,"supervised_sessions":3}
{"type":"role","charity":"shelter","name":"driver","on":"2026-01-01","checks":[],"observations":0,"supervised_sessions":3,"sessions_from":[{"charity":"pantry","role":"driver"}]}
{"type":"appointment","volunteer":"bob","charity":"pantry","role":"driver","on":"2026-01-01"}
{"type":"appointment","volunteer":"di","charity":"pantry","role":"driver","on":"2026-01-01"}
{"type":"appointment","volunteer":"bob","charity":"shelter","role":"driver","on":"2026-01-01"}
{"type":"consent","volunteer":"ann","issuer":"pantry","recipient":"shelter","subject":"sessions","on":"2026-01-01"}
{"type":"session","id":"S1","volunteer":"ann","supervisor":"cy","charity":"shelter","role":"driver","kind":"supervised","on":"2026-03-09"}
{"type":"session","id":"O1","volunteer":"ann","supervisor":"bob","charity":"shelter","role":"driver","kind":"observation","on":"2026-03-09"}
{"type":"session","id":"S2","volunteer":"ann","supervisor":"bob","charity":"shelter","role":"driver","kind":"supervised","on":"2026-03-09"}
{"type":"session","id":"P1","volunteer":"ann","supervisor":"bob","charity":"pantry","role":"driver","kind":"supervised","on":"2026-03-09"}
{"type":"session","id":"P2","volunteer":"ann","supervisor":"di","charity":"pantry","role":"driver","kind":"supervised","on":"2026-03-09"}
