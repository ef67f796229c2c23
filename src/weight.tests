// Checks whole replies in which a mass may stand for its weight.
import ./bench { Bench, unreadable, wrong_dimension }
import ./supplied
import ./tables { Sources }

test "a mass stands for its weight only where the dimensions need that" {
  bench = Bench()
  expect bench.readings("100 ± 5 LB./SQ.IN.", "0.01 bar") == "6.56 < 6.89 < 7.23"
  expect bench.readings("25 tons/sq in min", "1 MPa", "origin: UK") == "387 < 387 < _"
  expect bench.reply("1 lbf", "1 kg").get("exact") == "0.45359237"
  expect bench.reply("1 lb", "1 N").text
    .ends_with("read: a mass as its weight under standard gravity\n")
  unweighed = bench.reply("1 lb ft", "1 kg m")
  expect unweighed.is_ok() and not unweighed.text.contains("weight")
  expect bench.readings(each("1 lb", "1 lb s", "1 J/lb"), "1 Pa") == wrong_dimension
  expect bench.readings("1 m/s^2", "1 s/s") == wrong_dimension
}

test "without standard gravity in the tables, a mass is never a weight" {
  units = "m,[length],,,\ns,[time],,,\nkg,[mass],,,\nN,1 kg m/s^2,,,"
  bench = Bench(tables: supplied.load(supplied.only_units(units)))
  expect bench.readings("1 kg", "1 N") == wrong_dimension
  expect bench.readings("1 kg/m-2 N/m", "1 N/m") == unreadable
}

test "a gn that's a grain isn't taken for gravity" {
  units = supplied.sources().units.replace("gn", "gee") + "gn,1/7000 lb,,,grain\n"
  bench = Bench(tables: supplied.load(Sources { ..supplied.sources(), units }))
  expect bench.readings("1 lb", "1 kg^2") == wrong_dimension
}

test "a mass can stand for its weight in a sum, in a compound unit of a range, and in an error" {
  bench = Bench()
  sum = bench.reply("1 kgf 500 g", "0.1 N")
  expect sum.get("value") == "14.7" and sum.get("exact") == "14.709975"
  expect bench.readings("1 lb ft-2 lbf ft", "0.01 Nm") == "1.36 < 2.03 < 2.71"
  expect bench.readings("1 lb-2 lbf", "0.1 N") == unreadable
  expect bench.readings("20 lb ft ± 2", "1 Nm", "tool-error: +1 kg m") == "35 < 37 < 39"
}

test "gravity that no mass accounts for is tried only between the parts of a sum" {
  bench = Bench()
  expect bench.reply("1 s^2 3 m", "1 m").says("aren't the parts of one sum")
  expect bench.reply("1 s^2-2 gn s^2", "1 m").says("write limits as")
  expect bench.readings("1 s^2", "1 m") == wrong_dimension
}
