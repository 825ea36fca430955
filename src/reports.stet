// Words the answers to queries.
import ./car { Car }
import ./protocol { Query }
import ./signals { Sensors }

pub fn answer(car: Car, query: Query) -> List<Text> {
  match query {
    :live => [values(car.engine.sensors())]
  }
}

fn values(sensors: Sensors) -> Text {
  [
    "speed={sensors.speed}km/h",
    "rpm={sensors.rpm}",
    "load={sensors.load}%",
    "coolant={tenths(sensors.coolant / 10)}C",
    "airflow={tenths(sensors.airflow / 10)}g/s",
  ].join(" ")
}

fn tenths(count: Size) -> Text { "{count / 10}.{count % 10}" }
