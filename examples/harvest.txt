# Two growers' fruit is pressed together, racked, and partly bottled.
deliver 1000 from "Ana Ruiz" into hopper ticket D1
deliver 500 from Benito into hopper ticket D2
press 1500 from hopper into T1 oil 270 pulp 1230
rack 270 from T1 into T2 oil 260 sediment 10
bottle 100 from T2 into 2027-01 oil 100

# A third grower's oil is blended with some of theirs.
deliver 800 from Carmen into hopper ticket D3
press 600 from hopper into T1 oil 120 pulp 480
blend 70 from T1 and 110 from T2 into T3 oil 179.5 spillage 0.5
bottle 150 from T3 into 2027-02 oil 149.25 spillage 0.75
bottle 50 from T2 into 2027-03 oil 50
