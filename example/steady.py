"""Prints readings from 15 July to 14 August 2026, for a site that always draws 20 kW."""
from datetime import datetime, timedelta

print("start,import_kwh,export_kwh,reactive_kvarh")
for index in range(30 * 96):
    start = datetime(2026, 7, 15) + timedelta(minutes=15 * index)
    print(f"{start.isoformat()}Z,5,0,0")
