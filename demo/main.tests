import system { FakeLog, FakeStdout }

test "the demo prints its tabs before and after subdividing" {
  var stdout = FakeStdout.new()
  code = with Console = edit stdout, Log = FakeLog.new() { main() }
  expect code == 0
  expect stdout.out.utf8_lossy() == """
    A to C     Abbott Adler Baker Banks Cabot Cahill Calder Carver Chen Cole
    D          Dean Delgado Dell deWitt Diaz Dunn
    E to I     Evans Frey Garcia Grant Hale Ito
    J to L     Jones Kim Lee Lee Lee Lopez
    M to Q     Mann Marsh Martin Mason McKay Meyer Nash Olsen Park Quinn
    R to Y     Reed Sato Shah Smith Smith Smith Stone Tran Vega Young

    DEWITT is under D.

    A to B     Abbott Adler Baker Banks
    C to Cal   Cabot Cahill Calder
    Car to Co  Carver Chen Cole
    D          Dean Delgado Dell deWitt Diaz Dunn
    E to I     Evans Frey Garcia Grant Hale Ito
    J to L     Jones Kim Lee Lee Lee Lopez
    M to Q     Mann Marsh Martin Mason McKay Meyer Nash Olsen Park Quinn
    R to Y     Reed Sato Shah Smith Smith Smith Stone Tran Vega Young

    """
}
