#!/usr/bin/env python3
# Compares ten years of the built program's windows with NOAA's solar calculator, which uses other
# formulas. It runs in an empty folder, with the program's path in $PROGRAM.
import json, os, re, subprocess
from datetime import datetime, timezone
from math import asin, cos, degrees, radians, sin, tan

TOLERANCE = 0.03  # degrees, which is about ten seconds of twilight


def altitude(second, latitude, longitude):
    t = (second / 86400 + 2440587.5 - 2451545) / 36525
    mean = radians(280.46646 + t * (36000.76983 + t * 0.0003032))
    anomaly = radians(357.52911 + t * (35999.05029 - 0.0001537 * t))
    e = 0.016708634 - t * 0.000042037
    center = (sin(anomaly) * (1.914602 - t * 0.004817) + sin(2 * anomaly) * 0.019993
              + sin(3 * anomaly) * 0.000289)
    node = radians(125.04 - 1934.136 * t)
    apparent = mean + radians(center - 0.00569 - 0.00478 * sin(node))
    tilt = radians(23.439291 - 0.0130042 * t + 0.00256 * cos(node))
    declination = asin(sin(tilt) * sin(apparent))
    y = tan(tilt / 2) ** 2
    equation_of_time = (y * sin(2 * mean) - 2 * e * sin(anomaly)
                        + 4 * e * y * sin(anomaly) * cos(2 * mean)
                        - y * y * sin(4 * mean) / 2 - 1.25 * e * e * sin(2 * anomaly))
    hour_angle = radians(second % 86400 / 240 + longitude - 180) + equation_of_time
    place = radians(latitude)
    return degrees(asin(sin(place) * sin(declination) + cos(place) * cos(declination) * cos(hour_angle)))


def compare(latitude, longitude, angle):
    with open("station.json", "w") as file:
        json.dump({"latitude": latitude, "longitude": longitude, "sun_below_horizon": angle,
                   "time_zone": "UTC"}, file)
    command = [os.environ["PROGRAM"], "plan", ".", "--night", "2027-01-01", "--nights", "3653"]
    lines = subprocess.check_output(command, text=True).splitlines()
    assert len(lines) == 3653
    for line in lines:
        day = datetime.fromisoformat(line[9:19]).replace(tzinfo=timezone.utc).timestamp()
        noon = day + 43200 - round(longitude * 240)
        if line.endswith("no darkness"):
            assert altitude(noon + 43200, latitude, longitude) > -angle - TOLERANCE, line
            continue

        times = re.findall(r"(\d\d):(\d\d):(\d\d)", line)
        assert len(times) == 2, line
        for hours, minutes, seconds in times:
            edge = noon + (int(hours) * 3600 + int(minutes) * 60 + int(seconds) - noon) % 86400
            assert abs(altitude(edge, latitude, longitude) + angle) < TOLERANCE, line


compare(51.48, 0, 12)
compare(69.65, 18.96, 6)
compare(-0.18, -78.47, 18)
compare(-45.87, 170.5, 9)
