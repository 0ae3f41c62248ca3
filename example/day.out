command A 1 check
command B 1 check
command C 1 check
alarm no_reading
cleared no_reading
command A 2 open_valve
command A 2 open_valve
command A 3 start_pump
command A 4 confirm_flow
alarm no_flow A
command A 5 stop_chiller
command B 2 open_valve
standby B replaces A
command B 3 start_pump
command A 6 stop_pump
command B 4 confirm_flow
command A 7 close_valve
command B 5 start_chiller
status A idle locked_out
status B running
status C idle
command B 6 stop_chiller
command B 6 stop_chiller
command B 7 stop_pump
command B 8 close_valve
finished
