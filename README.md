# Which Part Fits This Car

A UDP server that tells an assembly station which parts to fit to a car.

    stet build
    export STATION_TOKEN=station-0123456789 OFFICE_TOKEN=office-0123456789
    tmp/main --listen 127.0.0.1:7070 --data data
