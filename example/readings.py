"""Prints July 2026's readings for a made-up workshop that has solar panels."""
from datetime import datetime, timedelta

print("start,import_kwh,export_kwh,reactive_kvarh")
for index in range(31 * 96):
    start = datetime(2026, 7, 1) + timedelta(minutes=15 * index)
    is_working = start.weekday() < 5 and 7 <= start.hour < 18
    load_wh = (55_000 if is_working else 12_000) + index * 7919 % 3000
    if (start.day, start.hour) == (21, 16):
        load_wh += 30_000
    solar_wh = max(0, 30_000 - 50 * (index % 96 - 52) ** 2)
    values = (max(load_wh - solar_wh, 0), max(solar_wh - load_wh, 0), load_wh * 3 // 10)
    print(f"{start.isoformat()}-04:00", *(f"{wh / 1000:.3f}" for wh in values), sep=",")
