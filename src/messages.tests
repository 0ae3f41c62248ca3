import ./unit { Event }

fn for_a(event: Event) -> Message { :input(:for_unit("A", event)) }

test "each message is read" {
  expect parse("time 12.5") == Message.time(12500ms)
  expect parse("  demand   4294967295 ") == Message.input(:demand(4294967295))
  expect parse("report A 7 run_down") == for_a(:report(7, :run_down))
  expect parse("flow_lost A") == for_a(:flow_lost)
  expect parse("tripped A") == for_a(:tripped)
  expect parse("reset A") == for_a(:reset)
  expect parse("status") == Message.input(:status)
  expect parse("quit") == Message.input(:quit)
  expect parse(each("", " \t", "# quit")) is none
}

test "a bad line says what's wrong with it" {
  expect parse(each("quit now", "start A", "demand", "report A run_down")) fails :unknown_message
  expect parse([255, 254]) fails :unknown_message
  expect parse("time {each("soon", "nan", "inf", "1e300")}") fails :bad_time
  expect parse("demand {each("-1", "1.5", "4294967296", "99999999999999999999")}") fails :bad_demand
  expect parse("report A {each("x", "-1", "99999999999999999999")} run_down") fails :bad_number
  expect parse("report A 1 stopping") fails :unknown_answer
}

test "no line causes a panic" (start: u8, rest: List<u8>) {
  starts = ["", "time ", "demand ", "report A ", "reset "]
  _ = parse(concat([starts[start % 5], rest])) catch _ { none }
}

test "notices are written as words" {
  expect format(:alarm("A", :no_flow)) == "alarm no_flow A"
  expect format(:standby("A", "B")) == "standby B replaces A"
  expect format(:no_standby("A")) == "alarm no_standby A"
  expect format(:shortage_began) == "alarm short_of_capacity"
  expect format(:shortage_ended) == "cleared short_of_capacity"
  expect format(:status("A", :running, false)) == "status A running"
  expect format(:status("A", :awaiting(:stop_pump), true))
    == "status A awaiting stop_pump locked_out"
}
