import server/scenarios { run_command }
import ./main

with scenarios

test "the server doesn't start with settings that contradict each other" {
  leeds = `{"name": "leeds", "limit": 100}`
  (warehouses, planners, complaint) = each(
    (`{"name": "york", "limit": 100}`, "ann:token-a", "the same warehouses"),
    ("{leeds}, {leeds}", "ann:token-a", "a warehouse twice"),
    (`{"name": "leeds", "limit": 0}`, "ann:token-a", "limit"),
    (leeds, "ann:token-l", "also a warehouse's"),
  )
  links =
    `{"interval_ms": 100, "server_limit": 150, "warehouses": [LIST]}`.replace("LIST", warehouses)
  scenarios.run(
    main.main,
    autostart: false,
    settings: ["PLANNERS={planners}", "WAREHOUSES=leeds:token-l"],
    files: [("links.json", links)],
    () => {
      run = run_command("--listen 127.0.0.1:8090 --links links.json")
      expect run.exit_code == 2 and run.stderr.contains(complaint)
    },
  )
}
