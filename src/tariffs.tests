import server/scenarios
import ./scene { operator, with_server }

with scenarios

test "a month's prices are kept exactly, or refused" {
  with_server(() => {
    expect scene.set_tariff("2027-02", "3", "0.3").status() == 200
    expect scene.set_tariff("2027-02", "2.5", "0.3875").status() == 200
    expect scene.set_tariff("2027-02", "2.505", "0.4").status() == 400
    expect scene.set_tariff("2027-02", "2", "-0.4").status() == 400
    expect operator().get("/tariffs").json_at("items")
      == `[{"month":"2027-02","usd_per_amp":2.50,"usd_per_kwh":0.3875}]`
  })
}
