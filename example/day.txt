# Each unit is asked what state it's in.
report A 1 found_off
report B 1 found_off
report C 1 found_off
demand 0

# The meter falls silent, which raises an alarm until its next reading.
time 600

# A brief spike starts nothing.
demand 2000
time 660
demand 0

# Lasting demand starts A, whose first command has to be repeated.
time 700
demand 800
time 760
demand 800
time 820
demand 800
time 830
report A 2 valve_open
report A 3 pump_running

# Its flow is never confirmed, so it's backed out while B starts.
time 860
report B 2 valve_open
report A 5 run_down
report B 3 pump_running
report A 6 pump_stopped
report B 4 flow_confirmed
report A 7 valve_closed
report B 5 chiller_running
status

# B's pump stays on until its chiller has run down.
quit
time 1000
report B 6 run_down
report B 7 pump_stopped
report B 8 valve_closed
