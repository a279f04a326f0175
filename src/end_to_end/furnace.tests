// Runs the command with --exit-temp.
import server/scenarios { CommandResult, run_command }
import ../main { refused, run_on, with_tool }
import ./printed { csv_rows }
import ./tables { coarse_table, with_rows, without }

test "excess air takes heat from a furnace" with scenarios {
  options = "--fuel CH4 --from 1.1 --to 1.5 --step 0.2 --exit-temp 450"
  stdout = """
      Air     Air   Flame    Heat   Heat  Flue  Unburnt  Soot      N2     O2    CO2     H2O
    ratio     mol       K  kJ/mol   %LHV  %LHV     %LHV   mol       %      %      %       %
      1.1  10.476  2143.5   747.5  93.14  6.86     0.00     -  72.116  1.743  8.714  17.427
      1.3  12.381  1947.2   738.9  92.07  7.93     0.00     -  73.096  4.484  7.473  14.947
      1.5  14.286  1777.1   730.3  91.00  9.00     0.00     -  73.832  6.542  6.542  13.084

    Soot isn't stable in any of these exhausts.
    The exhaust leaves at 450.0 K. The fuel's lower heating value (LHV) is 802.6 kJ/mol.
    Air and soot are per mole of fuel. Gases are percent of the wet gas, by mole.
    Under 0.001% in every row: CO, H2, OH, NO, CH4.

    """
  with_tool(() => {
    expect run_on(coarse_table, options) == CommandResult { stdout }
  })
}

test "a furnace with preheated air, rich and lean" with scenarios {
  options = "--fuel CH4:9,N2:1 --air-temp 750 --from 0.8 --to 1.2 --step 0.4 --exit-temp 1400"
  stdout = """
      Air     Air   Flame    Heat   Heat   Flue  Unburnt  Soot      N2     O2    CO2     H2O     CO     H2     OH     NO
    ratio     mol       K  kJ/mol   %LHV   %LHV     %LHV   mol       %      %      %       %      %      %      %      %
      0.8   6.857  2338.8   318.2  44.06  42.99    26.01     -  67.142  0.000  6.882  17.214  4.071  4.691  0.000  0.000
      1.2  10.286  2283.7   434.1  60.10  59.45     0.05     -  72.872  3.176  7.975  15.948  0.000  0.000  0.003  0.027

    Soot isn't stable in any of these exhausts.
    The exhaust leaves at 1400.0 K. The fuel's lower heating value (LHV) is 722.3 kJ/mol.
    Air and soot are per mole of fuel. Gases are percent of the wet gas, by mole.
    Under 0.001% in every row: CH4.

    """
  with_tool(() => {
    expect run_on(coarse_table, options) == CommandResult { stdout }
  })
}

test "a sooty exhaust that has to be heated" with scenarios {
  options = "--fuel CH4 --to 0.4 --step 0.2 --exit-temp 1300"
  stdout = """
      Air    Air   Flame    Heat    Heat   Flue  Unburnt    Soot      N2    CO2    H2O      CO      H2    CH4
    ratio    mol       K  kJ/mol    %LHV   %LHV     %LHV     mol       %      %      %       %       %      %
      0.2  1.905   909.5  -121.7  -15.16  17.02    98.14  0.1969  35.049  0.018  0.079  18.519  46.165  0.170
      0.4  3.810  1268.2    -6.8   -0.85  24.14    76.71       -  50.079  2.390  7.594  14.250  25.686  0.000

    As the air is cut, soot becomes stable at an air ratio of 0.2496 and 1300.0 K.
    The exhaust leaves at 1300.0 K. The fuel's lower heating value (LHV) is 802.6 kJ/mol.
    Air and soot are per mole of fuel. Gases are percent of the wet gas, by mole.
    Under 0.001% in every row: O2, OH, NO.

    """
  with_tool(() => {
    expect run_on(coarse_table, options) == CommandResult { stdout }
  })
}

test "a sour gas's sulfur burns to SO2, and counts in its heating value" with scenarios {
  options = "--fuel CH4:19,H2S:1 --from 1.1 --to 1.4 --step 0.3 --exit-temp 500 --dry SO2,O2"
  rows = with_rows("""
    SO2,gas,298.15,-296.842,248.212
    SO2,gas,600,-283.298,279.214
    SO2,gas,1000,-262.414,305.767
    SO2,gas,1400,-240.200,324.449
    SO2,gas,2000,-205.670,344.984
    SO2,gas,2600,-170.400,360.404
    H2S,inlet,298.15,-20.502,
    """)
  stdout = """
      Air     Air   Flame    Heat   Heat   Flue  Unburnt  Soot      N2     O2    CO2     H2O    SO2     SO2      O2
    ratio     mol       K  kJ/mol   %LHV   %LHV     %LHV   mol       %      %      %       %      %    %dry    %dry
      1.1  10.345  2138.3   716.1  90.84   9.16     0.00     -  72.196  1.745  8.392  17.226  0.442  0.5336  2.1077
      1.4  13.167  1851.6   699.2  88.69  11.31     0.00     -  73.553  5.586  6.718  13.789  0.354  0.4101  6.4798

    Soot isn't stable in any of these exhausts.
    The exhaust leaves at 500.0 K. The fuel's lower heating value (LHV) is 788.3 kJ/mol.
    Air and soot are per mole of fuel. Gases are percent of the wet gas, by mole.
    Columns in %dry leave out the steam.
    Under 0.001% in every row: CO, H2, OH, NO, CH4.

    """
  with_tool(() => { expect run_on(rows, options) == CommandResult { stdout } })
}

// O2's enthalpies are 0.4 kJ/mol too high, and HOH's are 2 kJ/mol above H2O's.
test "a heating value takes the first steam in the table, and no enthalpy for oxygen"
    with scenarios {
  options = "--fuel CH4 --from 1.5 --to 1.5 --exit-temp 600 --dry O2"
  first_rows = """
    species,role,T_K,H_kJ_mol,S_J_mol_K
    N2,gas,298.15,0.001,191.512
    N2,gas,600,8.906,212.105
    N2,gas,1000,21.470,228.089
    N2,gas,1400,34.941,239.404
    N2,gas,2000,56.132,251.985
    N2,gas,2600,77.976,261.533
    O2,gas,298.15,0.400,205.148
    O2,gas,600,9.645,226.455
    O2,gas,1000,23.107,243.586
    O2,gas,1400,37.359,255.561
    O2,gas,2000,59.605,268.770
    O2,gas,2600,82.683,278.854
    CO2,gas,298.15,-393.508,213.786
    CO2,gas,600,-380.604,243.265
    CO2,gas,1000,-360.111,269.286
    CO2,gas,1400,-337.621,288.171
    CO2,gas,2000,-302.063,309.282
    CO2,gas,2600,-265.450,325.285
    HOH,gas,298.15,-239.825,188.828
    HOH,gas,600,-229.324,213.045
    HOH,gas,1000,-213.822,232.735
    HOH,gas,1400,-196.288,247.438
    HOH,gas,2000,-166.788,264.916
    HOH,gas,2600,-134.591,278.974

    """
  rows = first_rows + without("species N2 O2 CO2")  // "species" starts the header.
  stdout = """
      Air     Air   Flame    Heat   Heat   Flue  Unburnt  Soot      N2     O2    CO2    HOH    H2O      O2
    ratio     mol       K  kJ/mol   %LHV   %LHV     %LHV   mol       %      %      %      %      %    %dry
      1.5  14.286  1776.0   658.1  82.41  17.99    -0.25     -  73.832  6.542  6.542  5.248  7.836  7.5269

    Soot isn't stable in any of these exhausts.
    The exhaust leaves at 600.0 K. The fuel's lower heating value (LHV) is 798.6 kJ/mol.
    Air and soot are per mole of fuel. Gases are percent of the wet gas, by mole.
    Columns in %dry leave out the steam.
    Under 0.001% in every row: CO, H2, OH, NO, CH4.

    """
  with_tool(() => { expect run_on(rows, options) == CommandResult { stdout } })
}

test "a furnace whose flame is too hot for the table" with scenarios {
  options = "--fuel CH4 --air O2 --from 1 --to 1 --exit-temp 2600"
  stdout = """
      Air    Air  Flame    Heat   Heat   Flue  Unburnt  Soot     O2     CO2     H2O     CO     H2     OH
    ratio    mol      K  kJ/mol   %LHV   %LHV     %LHV   mol      %       %       %      %      %      %
      1.0  2.000      ?   361.4  45.03  42.08    12.89     -  4.115  24.147  58.350  7.242  2.708  3.438  out of range: above 2600 K, where the table ends for O2

    Soot isn't stable in any of these exhausts.
    The exhaust leaves at 2600.0 K. The fuel's lower heating value (LHV) is 802.6 kJ/mol.
    Air and soot are per mole of fuel. Gases are percent of the wet gas, by mole.
    Under 0.001% in every row: CH4.

    """
  with_tool(() => {
    expect run_on(coarse_table, options) == CommandResult { exit_code: 1, stdout }
  })
}

test "a furnace as CSV" with scenarios {
  options = "--fuel H2 --from 1.1 --to 2.1 --step 1 --exit-temp 1000 --csv"
  rows = """
    species,role,T_K,H_kJ_mol,S_J_mol_K
    N2,gas,298.15,0.001,191.512
    N2,gas,600,8.906,212.105
    N2,gas,1000,21.470,228.089
    N2,gas,1400,34.941,239.404
    N2,gas,2000,56.132,251.985
    O2,gas,298.15,0.000,205.148
    O2,gas,600,9.245,226.455
    O2,gas,1000,22.707,243.586
    O2,gas,1400,36.959,255.561
    O2,gas,2000,59.205,268.770
    H2O,gas,298.15,-241.825,188.828
    H2O,gas,600,-231.324,213.045
    H2O,gas,1000,-215.822,232.735
    H2O,gas,1400,-198.288,247.438
    H2O,gas,2000,-168.788,264.916
    H2,inlet,298.15,0,
    """
  stderr = """
    Soot isn't stable in any of these exhausts.
    The exhaust leaves at 1000.0 K. The fuel's lower heating value (LHV) is 241.8 kJ/mol.

    """
  stdout = """
    air_ratio,air_mol,status,T_K,exit_K,heat_kJ,heat_pct,flue_pct,unburnt_pct,soot_mol,gas_mol,N2,O2,H2O
    1.1,2.619048e+00,"out of range: above 2000 K, where the table ends for N2",,1000.000,170.266,70.409,29.591,0.000,0.000000e+00,3.119048e+00,6.633588e-01,1.603053e-02,3.206107e-01
    2.1,5.000000e+00,ok,1591.076,1000.000,118.531,49.015,50.985,0.000,0.000000e+00,5.500000e+00,7.181818e-01,1.000000e-01,1.818182e-01

    """
  with_tool(() => {
    expect run_on(rows, options) == CommandResult { exit_code: 1, stdout, stderr }
  })
}

test "there are no percents if a product's rows miss 298.15 K" with scenarios {
  options = "--fuel CH4 --from 1.3 --to 1.3 --exit-temp 1200"
  rows = coarse_table.utf8_lossy().replace("NO,gas,298.15,91.264,210.744\n", "")
  stdout = """
      Air     Air   Flame    Heat  Heat  Flue  Unburnt  Soot      N2     O2    CO2     H2O     NO
    ratio     mol       K  kJ/mol  %LHV  %LHV     %LHV   mol       %      %      %       %      %
      1.3  12.381  1947.2   394.5     ?     ?        ?     -  73.092  4.480  7.473  14.946  0.009

    Soot isn't stable in any of these exhausts.
    The exhaust leaves at 1200.0 K. The table lacks NO at 298.15 K.
    Air and soot are per mole of fuel. Gases are percent of the wet gas, by mole.
    Under 0.001% in every row: CO, H2, OH, CH4.

    """
  with_tool(() => { expect run_on(rows, options) == CommandResult { stdout } })
}

test "there are no percents if the fuel is too wet to have a heating value" with scenarios {
  options = "--fuel 'CH4:1,H2O(l):24' --air-temp 1400 --from 3 --to 3 --exit-temp 500"
  stdout = """
      Air    Air  Flame    Heat  Heat  Flue  Unburnt  Soot      N2     O2    CO2     H2O
    ratio    mol      K  kJ/mol  %LHV  %LHV     %LHV   mol       %      %      %       %
      3.0  1.143  722.4    16.3     ?     ?        ?     -  42.133  7.467  1.867  48.533

    Soot isn't stable in any of these exhausts.
    The exhaust leaves at 500.0 K. The fuel's lower heating value (LHV) is -10.1 kJ/mol.
    Air and soot are per mole of fuel. Gases are percent of the wet gas, by mole.
    Under 0.001% in every row: CO, H2, OH, NO, CH4.

    """
  with_tool(() => {
    expect run_on(coarse_table, options) == CommandResult { stdout }
  })
}

test "a bad exit temperature is refused" with scenarios {
  with_tool(() => {
    for kelvin in ["0", "-450", "warm", "NaN", "inf", "1e999", "''"] {
      result = run_command("table --fuel CH4 --exit-temp {kelvin}")
      expect (result.exit_code, result.stdout) == (2, "") and result.stderr.contains("--exit-temp")
    }

    expect run_on(coarse_table, "--fuel CH4 --exit-temp 2600.01")
      == refused("the exit temperature is out of range: above 2600 K, where the table ends for N2")
  })
}

test "just the possible products limit the exit temperature" with scenarios {
  rows = coarse_table.utf8_lossy().replace("C(s),soot,298.15,0.000,5.734\n", "")
  too_cold = "the exit temperature is out of range: below 600 K, where the table starts for C(s)"
  with_tool(() => {
    expect run_on(rows, "--fuel H2 --air O2:1,CO2:4 --from 2 --exit-temp 599") == refused(too_cold)
    expect run_on(rows, "--fuel H2 --air O2:1,CO2:4 --from 2 --exit-temp 600").exit_code == 0
    expect run_on(rows, "--fuel H2:1,CH4:0 --from 2 --exit-temp 599").exit_code == 0
  })
}

test "a species that's only in the air isn't needed at 298.15 K" with scenarios {
  rows = coarse_table.utf8_lossy().replace("H2O(l),inlet,298.15", "H2O(l),inlet,300")
  rest = "--fuel-temp 300 --air-temp 300 --from 2 --exit-temp 450 --csv"
  with_tool(() => {
    misty = run_on(rows, "--fuel CH4 --air 'O2:1,N2:4,H2O(l):1' {rest}")
    expect csv_rows(misty.stdout)[0]["unburnt_pct"] == "0.000" and misty.stderr.contains(" 802.6 ")

    wet = run_on(rows, "--fuel 'CH4,H2O(l)' {rest}")
    expect (wet.exit_code, csv_rows(wet.stdout)[0]["unburnt_pct"]) == (0, "")
    expect wet.stderr.ends_with(" K. The table lacks H2O(l) at 298.15 K.\n")
  })
}
