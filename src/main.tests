// Runs the real main on a simulated network, disk and clock, for the tests in scenes/.
import server/scenarios

pub const people_file = """
  meg 2 meg-0123456789abcdef
  hal 1 hal-0123456789abcdef
  ida 1 ida-0123456789abcdef
  ann 0 ann-0123456789abcdef
  bo 0 bo-0123456789abcdef
  cy 0 cy-0123456789abcdef

  """

pub fn with_server(scenario: fn()) {
  scenarios.run(
    main,
    settings: ["--listen", "127.0.0.1:8090", "--people", "people", "--zone", "America/New_York"],
    files: [("people", people_file)],
    scenario,
  )
}
