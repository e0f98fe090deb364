connection,start,end,export_kw
N1001,2026-12-28T11:00:00+10:00,2026-12-28T11:30:00+10:00,5
N1001,2026-12-28T11:30:00+10:00,2026-12-28T12:00:00+10:00,5.2
N1001,2026-12-28T12:00:00+10:00,2026-12-28T12:30:00+10:00,6.25
N1001,2026-12-28T12:30:00+10:00,2026-12-28T13:00:00+10:00,4.9
N1002,2026-12-28T11:30:00+10:00,2026-12-28T12:00:00+10:00,1.5
N1002,2026-12-28T12:00:00+10:00,2026-12-28T12:30:00+10:00,1.2
