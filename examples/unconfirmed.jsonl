{"type":"export_breach_history"}
{"type":"breach","connection":"N1001","event":{"start":"2026-12-28T01:30:00.000Z","end":"2026-12-28T02:30:00.000Z","peak_kw":6.250000,"cap_kw":5.000000}}
{"type":"draft","connection":"N1001","position":0,"event":{"start":"2026-12-28T01:30:00.000Z","end":"2026-12-28T02:30:00.000Z","peak_kw":6.250000,"cap_kw":5.000000},"level":"warning"}
{"type":"sending_draft","connection":"N1001","count":1,"to":"ann@home.example","at":"2027-01-04T09:00:00.000Z"}
