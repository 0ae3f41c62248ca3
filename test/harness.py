# What the Python scripts here share: a plant, the built program, and equipment that obeys. This
# isn't a script itself.
import json
import os
import queue
import signal
import subprocess
import threading

# In the order of a check, a start and a stop.
ANSWERS = {
    "check": "found_off", "open_valve": "valve_open", "start_pump": "pump_running",
    "confirm_flow": "flow_confirmed", "start_chiller": "chiller_running",
    "stop_chiller": "run_down", "stop_pump": "pump_stopped", "close_valve": "valve_closed",
}


class Supervisor:
    """Runs $PROGRAM on the real clock, for as long as a `with` block lasts.

    The units have no minimum times. Times are in seconds, and by default no scene lasts that long.
    """

    def __init__(self, names, capacity_kw, *, start_delay=60, stop_delay=60, start_gap=None,
                 retry=30, flow_timeout=60):
        staging = {"start_above_percent": 90, "start_delay_seconds": start_delay,
                   "stop_below_percent": 70, "stop_delay_seconds": stop_delay}
        if start_gap is not None:
            staging["start_gap_seconds"] = start_gap
        timeouts = {"retry_seconds": retry, "answer_seconds": 60,
                    "flow_seconds": flow_timeout, "run_down_seconds": 60}
        units = [{"name": name, "capacity_kw": capacity_kw,
                  "min_run_seconds": 0, "min_rest_seconds": 0} for name in names]
        with open("plant.json", "w") as file:
            json.dump({"staging": staging, "timeouts": timeouts, "units": units}, file)

        signal.alarm(60)  # Ends the script, and so the program's input, if a line never comes.
        self.process = subprocess.Popen([os.environ["PROGRAM"], "plant.json"], bufsize=0,
                                        stdin=subprocess.PIPE, stdout=subprocess.PIPE)
        self.lines = (line.rstrip("\n")
                      for line in open(self.process.stdout.fileno(), closefd=False))
        self.answered = set()
        self.unsent = None  # During a flood, what `send` has left for its writer.

    def __enter__(self):
        return self

    def __exit__(self, *_):
        self.process.kill()
        self.process.wait()

    def send(self, text):
        if self.unsent is None:
            self.process.stdin.write(text.encode())
        else:
            self.unsent.put(text.encode())

    def answer(self, unit, number, action):
        """Reports that a command is done. Returns False, and doesn't, if it's a retry of one."""
        if (unit, number) in self.answered:
            return False
        self.answered.add((unit, number))
        self.send(f"report {unit} {number} {ANSWERS[action]}\n")
        return True

    def flood(self, text):
        """Keeps sending the text, in the background, until the program ends.

        From then on the flood is the only writer. If the script waited for room in the input, it
        would stop reading the output, and the program could be waiting for room in that.
        """
        data = text.encode()
        self.unsent = queue.SimpleQueue()

        def write():
            try:
                while True:
                    self.process.stdin.write(data if self.unsent.empty() else self.unsent.get())
            except BrokenPipeError:
                pass

        threading.Thread(target=write, daemon=True).start()
