# Three orbits of 90 minutes, with a third of each in shadow. Two of these windows can't be met.
# Can you mend the plan?
run      for=4h30m
lamp     at=180 watts=1
eclipse  from=60m to=90m every=90m
battery  joules=300 reserve=20

target coast    at=100  from=20m    to=25m    exposure=10s  every=90m
target sunset   at=40   from=60m    to=61m    exposure=5s
target harbor   at=200  from=70m    to=72m    exposure=2s
target glacier  at=270  from=80m    to=100m   exposure=20s
target aurora   at=150  from=2h40m  to=2h45m  exposure=30s  tolerance=10
target city     at=300  from=4h10m  to=4h12m  exposure=2s   tolerance=10
