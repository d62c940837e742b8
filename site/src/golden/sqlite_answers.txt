????????????????????????????????????????????????TTTTTTTTTTTTTTTT (NOT price IS NOT NULL OR NOT price = 20.00) IS NOT TRUE OR NOT NOT price = NULL
?FF??FF??FF??FF??FF??FF??FF??FF??FF??FF??FF??FF??FF??FF??FF??FF? rating > NULL AND NOT NOT stock != 020 IS NOT TRUE
?TTF?FFF?TTF?TTF?TTF?FFF?TTF?TTF?TTF?FFF?TTF?TTF?TTF?FFF?TTF?TTF (stock IS NOT NULL IS NOT TRUE OR NOT stock IN (020, 20.0) AND NOT NOT rating < 4. IS NOT TRUE) AND stock < 020
?TFT?TFT?TFT?TFT?TFT?TFT?TFT?TFT?TFT?TFT?TFT?TFT?TFT?TFT?TFT?TFT NOT NOT stock NOT BETWEEN 0 AND 0
?FFF?FFF?FFF?FFF?FFF?FFF?FFF?FFF?FFF?FFF?FFF?FFF?FFF?FFF?FFF?FFF rating != 20 AND NOT NOT stock = 4 AND NOT NOT rating < 20
????FFFFFFFFFFFF????FFFFFFFFFFFF????FFFFFFFFFFFF????FFFFFFFFFFFF NOT NOT rating = 0.4
????FFFFFFFFFFFF????FFFFFFFFFFFF????FFFFFFFFFFFF????FFFFFFFFFFFF TRUE AND rating IN (0.4)
FFFFFFFFFFFFFFFFFFFFFFFFFFFFFFFFFFFFFFFFFFFFFFFFFFFFFFFFFFFFFFFF NOT (NOT price <> 19.99 IS NOT TRUE OR NOT FALSE) AND NOT NOT (stock < -1 AND NOT NOT price > 20.00)
?TT?TTTT?TTT?TTT?TT?TTTT?TTT?TTT?TT?TTTT?TTT?TTT?TT?TTTT?TTT?TTT NOT NOT (NOT stock > 4 OR FALSE OR NOT NOT rating <= 0) OR NOT (NOT NOT stock <> 0 IS NOT TRUE AND rating != 0) AND (NOT rating < 0 OR stock IS NULL)
FFFFFFFFFFFFFFFFFFFFFFFFFFFFFFFFFFFFFFFFFFFFFFFFFFFFFFFFFFFFFFFF NOT NOT (stock IN (4, 4)) IS NOT TRUE AND FALSE
????FFFFFFFF????FFFFFFFFFFFFFFFFFFFFFFFFFFFFFFFF?FFFFFFFFFFF?FFF price = 20.00 AND rating NOT IN (0, 4., 0) AND (NOT price BETWEEN 4.5 AND -.5 AND price < 4.5 OR stock = 4)
??F?FFFF?TFT?TFT??F?FFFF?TFT?TFT??F?FFFF?TFT?TFT??F?FFFF?TFT?TFT rating != 0 AND (stock != 0)
????TTTTTTTTTTTTFFFFFFFFFFFFFFFFFFFFFFFFFFFFFFFFFFFFFFFFFFFFFFFF NOT NOT price IS NOT NULL IS NOT TRUE AND rating <> 20
????TTTTTTTT??????T?TTTTTTTT??T?????TTTTTTTTFFFF????TTTTTTTTFFFF NOT NOT stock BETWEEN 0 AND 4 AND NOT NOT (price < 0.05 AND stock BETWEEN 0 AND 4) OR (price > NULL AND price <= 0.05 OR rating < 4.50)
???????????????????????????????????????????????????????????????? NOT NOT (price = NULL)
???T?FFT?FFT?FFT???T?FFT?FFT?FFT???T?FFT?FFT?FFT???T?FFT?FFT?FFT (rating < 0) OR stock BETWEEN 020 AND 020
????????????????FFFFFFFFFFFFFFFFTTTTTTTTTTTTTTTTFFFFFFFFFFFFFFFF NOT NOT stock NOT BETWEEN NULL AND NULL IS NOT TRUE AND NOT NOT price NOT IN (4.5, 20.00, -.5)
TTTTTTTTTTTTTTTTTTTTTTTTTTTTTTTTTTTTTTTTTTTTTTTTTTTTTTTTTTTTTTTT NOT price IN (4.5, -.5) IS NOT TRUE OR price = -.5 IS NOT TRUE
????????????????TTTTTTTTTTTTTTTTTTTTTTTTTTTTTTTTFFFFFFFFFFFFFFFF NOT price >= 20.00
?TT?TTTTTTTTTTTT?TT?TTTTTTTTTTTT?TT?TTTTTTTTTTTT?TT?TTTTTTTTTTTT NOT rating < 0 OR stock NOT IN (20.0) OR NOT NOT price IN (0.05)
TTFFTTFFTTFFTTFFTTFFTTFFTTFFTTFFTTFFTTFFTTFFTTFFTTFFTTFFTTFFTTFF NOT NOT (NOT NOT stock >= 0 OR price < -.5) IS NOT TRUE
TTTFTTTFTTTFTTTFTTTFTTTFTTTFTTTFTTTFTTTFTTTFTTTFTTTFTTTFTTTFTTTF NOT NOT stock IS NULL OR NOT stock != NULL IS NOT TRUE OR NOT stock >= 20.0
T??TTTTTTFFTTFFTT??TTTTTTFFTTFFTT??TTTTTTFFTTFFTT??TTTTTTFFTTFFT rating NOT BETWEEN 4. AND 20 OR stock NOT BETWEEN 20.0 AND 20.0 IS NOT TRUE OR NOT rating <= 0 IS NOT TRUE
TTTTTTTTTTTTTTTTTTTTTTTTTTTTTTTTTTTTTTTTTTTTTTTTTTTTTTTTTTTTTTTT NOT NOT (FALSE IS NOT TRUE OR NOT price = 19.99 IS NOT TRUE)
????FFFFTTTTTTTT????FFFFTTTTTTTT????FFFFTTTTTTTT????FFFFTTTTTTTT NOT NOT rating NOT BETWEEN 0 AND 0
FFFFFFFFFFFFFFFFFFFFFFFFFFFFFFFFFFFFFFFFFFFFFFFFFFFFFFFFFFFFFFFF NOT NOT TRUE IS NOT TRUE
????TTTTTTTTTTTT????TTTTTTTTTTTT????TTTTTTTTTTTT????TTTTTTTTTTTT rating != 0.4 AND (stock <= -1 OR rating <= 4.50 OR stock IN (-1, 20.0, 020))
????????????????TTTTTTTTTTTTTTTTTTTTTTTTTTTTTTTTFFFFFFFFFFFFFFFF NOT price > 19.99
TTTTTTTTTTTTTTTTFFFFFFFFFFFFFFFFFFFFFFFFFFFFFFFFFFFFFFFFFFFFFFFF (price != 0.05 IS NOT TRUE)
FFFFTTTTTTTTTTTTFFFFTTTTTTTTTTTTFFFFTTTTTTTTTTTTFFFFTTTTTTTTTTTT NOT NOT (rating IS NOT NULL)
TTTTTTTTFFFFFFFFTTTTTTTTFFFFFFFFTTTTTTTTFFFFFFFFTTTTTTTTFFFFFFFF NOT NOT rating > 0 IS NOT TRUE
?TT?TTTT?TTF?TTF?TT?TTTT?TTF?TTF?TT?TTTT?TTF?TTF?TT?TTTT?TTF?TTF (rating < 0.4 OR stock NOT BETWEEN 4 AND 20.0)
????????????????????TTTT????????????TTTT????????????TTTT???????? NOT rating >= 0.4 AND price <> 4.5 OR (price NOT IN (NULL))
TTTTTTTTTTTTTTTTTTTTTTTTTTTTTTTTTTTTTTTTTTTTTTTTTTTTTTTTTTTTTTTT rating BETWEEN NULL AND 4. IS NOT TRUE OR rating NOT BETWEEN 20 AND 20
??T???T???T???T??FTF?FTF?FTF?FTF?FTF?FTF?FTF?FTF?FTF?FTF?FTF?FTF NOT NOT stock <= 0 AND stock IN (0) OR price < -.5
????????????????TTTTTTTTTTTTTTTTTTTTTTTTTTTTTTTT???????????????? (NOT NOT price NOT BETWEEN 20.00 AND NULL)
????????????FFFFFFFFFFFFFFFFFFFF????TTTTTTTTFFFF????TTTTTTTTFFFF rating IN (4., 0) AND NOT price <= 4.5
????TTTTTTTTTTTT????TTTTTTTTTTTT?FFFTTTTTTTTTTTT????TTTTTTTTTTTT (rating IN (4., 4., NULL) AND price != 19.99 OR stock = 4) OR NOT NOT rating IS NOT NULL
TTTTTTTTTTTTTTTTTTTTTTTTTTTTTTTTTTTTTTTTTTTTTTTTTTTTTTTTTTTTTTTT (NOT NOT stock >= 0 IS NOT TRUE OR NOT NOT stock != 4)
FFFFFFFFFFFFFFFFFFFFFFFFFFFFFFFFFFFFFFFFFFFFFFFFFFFFFFFFFFFFFFFF (price IS NULL AND price IS NOT NULL AND stock IS NULL IS NOT TRUE) AND NOT rating NOT BETWEEN 20 AND 0.4
???????????????????????????????????????????????????????????????? stock > NULL
?????TT??TT??TT??????TT??TT??TT??????TT??TT??TT??????TT??TT??TT? NOT (NOT NOT stock < NULL OR price = 19.99 AND rating > 20) OR NOT NOT stock != 020 AND (price = 20.00 IS NOT TRUE AND FALSE OR NOT rating < 0)
?TT??TT??TT??TT?TTTTTTTTTTTTTTTTFTTFFTTFFTTFFTTFFTTFFTTFFTTFFTTF (NOT price >= 19.99 OR NOT stock NOT IN (020, 020) IS NOT TRUE OR price BETWEEN 0.05 AND -.5)
FFFFFFFFFFFFFFFFFFFFFFFFFFFFFFFFFFFFFFFFFFFFFFFFFFFFFFFFFFFFFFFF NOT TRUE
?FFF?FFF?FFF?FFF?FFF?FFF?FFF?FFF?FFF?FFF?FFF?FFF?FFF?FFF?FFF?FFF NOT NOT stock = -1 IS NOT TRUE AND NOT stock NOT BETWEEN -1 AND -1
????FFFFFFFFTTTT????FFFFFFFFTTTT????FFFFFFFFTTTT????FFFFFFFFTTTT rating = 4.50 AND (rating != 20 OR NOT price > 4.5)
?FF?FFFFFFFFFFFF?FF?FFFFFFFFFFFF?FF?FFFFFFFFFFFF?FF?FFFFFFFFFFFF NOT rating <> 0.4 AND stock != 4 AND NOT stock NOT BETWEEN 20.0 AND 20.0
TTTFTTTFFFFFFFFFTTTFTTTFFFFFFFFFTTTFTTTFFFFFFFFFTTTFTTTFFFFFFFFF (stock > 0 OR rating BETWEEN 4. AND 20) IS NOT TRUE
????????????????FFFFFFFFFFFFFFFFFFFFFFFFFFFFFFFFFFFFFFFFFFFFFFFF (price != NULL AND price IN (19.99, 4.5, -.5) AND price NOT BETWEEN -.5 AND -.5) AND price != 0.05 IS NOT TRUE
?TTFTTTTTTTTTTTT?TTF?TTF?TTF?TTF?TTF?TTF?TTF?TTF?TTF?TTF?TTF?TTF price IS NOT NULL IS NOT TRUE AND NOT NOT rating IS NOT NULL OR stock NOT IN (20.0)
????????????????????FFFFFFFFFFFF????FFFFFFFFFFFF????FFFFFFFFFFFF price BETWEEN 20.00 AND -.5 OR rating = 20
TTT?TTT?TTT?TTT?TTTTTTTTTTTTTTTTTTTTTTTTTTTTTTTTTTTTTTTTTTTTTTTT stock != 0 AND price != 0.05 OR stock IN (20.0, 20.0) IS NOT TRUE
?TTF?TTF?TTF?TTF?TTF?TTF?TTF?TTF?TTF?TTF?TTF?TTF?TTF?TTF?TTF?TTF (NOT stock = 20.0 OR NOT TRUE)
?FFF?FFF?FFF?FFF?FFF?FFFFFFFFFFF?FFF?FFF?FFF?FFF?FFF?FFF?FFF?FFF stock != 20.0 AND NOT NOT stock IS NULL AND (NOT NOT price > -.5 OR NOT NOT rating < 0.4)
????????????????FFFFFFFFFFFFFFFFFFFFFFFFFFFFFFFFTTTTTTTTTTTTTTTT price > 19.99
???T?FFT???T???T???T?FFTTTTTTTTT???T?FFT???T???T???T?FFT???T???T price NOT BETWEEN 0.05 AND NULL AND NOT rating < 0.4 OR NOT stock NOT IN (020)
?TTT?TTT?TTT?TTT?TTT?TTT?TTT?TTT?TTT?TTT?TTT?TTT?TTT?TTT?TTT?TTT stock BETWEEN 020 AND 4 AND NOT NOT price >= 0.05 IS NOT TRUE OR stock <> 4
????FFFF?TTT?TTT????FFFF?TTT?TTT????FFFF?TTT?TTT????FFFF?TTT?TTT stock BETWEEN -1 AND 020 AND NOT stock BETWEEN 020 AND -1 AND rating <> 0
TTTT?TTTTTTT?TTTTTTT?TTTTTTT?TTTTTTT?TTTTTTT?TTTTTTT?TTTTTTT?TTT (NOT NOT rating <> 4. IS NOT TRUE OR NOT stock > 0) OR stock != 4
TTTTTTTTTTTTTTTTTTTTTTTTTTTTTTTTTTTTTTTTTTTTTTTTTTTTTTTTTTTTTTTT TRUE
?T???TFF?TFF?TFFTTTT?TFF?TFF?TFF?TFF?TFF?TFF?TFF?TFF?TFF?TFF?TFF NOT NOT (NOT NOT stock < 0 OR rating IS NULL AND NOT NOT price < 4.5)
TTTTTTTTTTTTFFFFTTTTTTTTTTTTFFFFTTTTTTTTTTTTFFFFTTTTTTTTTTTTFFFF rating IN (4.50) IS NOT TRUE
???????????????????????????????????????????????????????????????? NOT (NOT NOT stock < -1) AND rating = NULL
FFFFFFFFFFFFFFFFFFFFFFFFFFFFFFFFFFFFFFFFFFFFFFFFFFFFFFFFFFFFFFFF NOT stock IS NULL IS NOT TRUE AND stock IS NOT NULL AND TRUE
???????????????????????????????????????????????????????????????? NOT NOT rating IN (20) OR rating NOT IN (NULL, 0.4)
??FF??FF??FF??FF?TFF?TFF?TFF?TFFFFFFFFFFFFFFFFFF?TFF?TFF?TFF?TFF (price NOT BETWEEN 4.5 AND 19.99) AND stock < 0
???T???T???T???T???T???T???T???T???T???T???T???T???T???T???T???T stock = 20.0 OR NOT NOT (NOT stock < NULL OR NOT NOT rating < 0 AND NOT NOT rating > 0.4)
FFFFFFFFFFFFFFFFFFFFFFFFFFFFFFFFFFFFFFFFFFFFFFFFFFFFFFFFFFFFFFFF (NOT NOT stock < -1) AND (NOT NOT rating >= 4. AND stock <= 20.0) AND NOT (NOT stock = 20.0 OR TRUE)
????FFFFTTTTFFFF????FFFFTTTTFFFFF???FFFFFTTTFFFFF???FFFFFTTTFFFF (stock IS NULL AND price > 0.05) IS NOT TRUE AND rating = 4.
?TTT?TTT?TTT?TTTFFFFFFFFFFFFFFFFFFFFFFFFFFFFFFFFFFFFFFFFFFFFFFFF (TRUE AND NOT stock > 20.0 AND price <> 4.5 IS NOT TRUE)
????TTTTFFFFFFFF????TTTTFFFFFFFF????TTTTFFFFFFFF????TTTTFFFFFFFF rating <= 0.4 AND (TRUE)
TTTT?TTF?TTF?TTFTTTT?TTF?TTF?TTFTTTT?TTF?TTF?TTFTTTT?TTF?TTF?TTF (rating NOT BETWEEN 4. AND 0) IS NOT TRUE OR stock < 020 OR NOT NOT stock = 0
?FFF?FFF?FFF?FFF?FFF?FFF?FFF?FFF?FFF?FFF?FFF?FFF?FFF?FFF?FFF?FFF NOT NOT stock > 020
TTTTTTTTTTTTTTTT?TTT?TTT?TTT?TTT?TTT?TTT?TTT?TTTTTTTTTTTTTTTTTTT NOT NOT stock >= 20.0 OR (price != 20.00 IS NOT TRUE OR stock >= -1)
FFFFFFFFFFFFFFFFFFFFFFFFFFFFFFFFFFFFFFFFFFFFFFFFFFFFFFFFFFFFFFFF FALSE AND NOT (price IS NOT NULL OR NOT NOT rating NOT BETWEEN NULL AND 0.4 IS NOT TRUE OR rating < 4.50) AND stock BETWEEN 020 AND 0 IS NOT TRUE
T??TT??TT??TT??TT??TT??TT??TT??TT??TT??TT??TT??TT??TT??TT??TT??T rating IN (0.4, NULL) OR NOT NOT stock <= 4 IS NOT TRUE OR rating = 20
????????????????TTTTTTTTTTTTTTTTFFFFFFFFFFFFFFFFTTTTTTTTTTTTTTTT NOT NOT price IS NULL AND (price BETWEEN NULL AND NULL) OR price <> 19.99
???????????????????????????????????????????????????????????????? NOT rating BETWEEN 0 AND 20 OR price > NULL
FFFFFFFFFFFFFFFFFFFFFFFFFFFFFFFFFFFFFFFFFFFFFFFFFFFFFFFFFFFFFFFF (FALSE AND price IN (NULL, NULL))
?FFF?FFFFFFF?FFF?FFF?FFFFFFF?FFF?FFF?FFFFFFF?FFF?FFF?FFFFFFF?FFF (stock IS NULL OR stock NOT BETWEEN 4 AND 4 OR NOT stock = 0) AND (rating != 4. OR rating < 4.) AND NOT NOT stock BETWEEN 0 AND -1
TFFTTFFTTFFTTFFTTFFTTFFTTFFTTFFTTFFTTFFTTFFTTFFTFFFFFFFFFFFFFFFF (stock NOT BETWEEN 020 AND 020 OR NOT NOT price = 20.00) IS NOT TRUE
?FF??FF??FF??FF??FF?FFFFFFFFFFFF?FF?FFFFFFFFFFFF?FFT?FFT?FFT?FFT stock >= 20.0 AND (rating IN (0.4, NULL, 4.) AND rating BETWEEN 20 AND NULL) OR (NOT NOT price IN (4.5, 4.5, 20.00) AND stock NOT BETWEEN -1 AND 0)
FFFFFFFFFFFFFFFFFFFFFFFFFFFFFFFFFFFFFFFFFFFFFFFFFFFFFFFFFFFFFFFF (FALSE) AND price BETWEEN 20.00 AND -.5
?FTT?FTT?FTT?FTTTTTTTTTTTTTTTTTTTTTTTTTTTTTTTTTTTTTTTTTTTTTTTTTT NOT NOT price IS NOT NULL OR stock != -1 OR NOT NOT (NOT price NOT BETWEEN 19.99 AND 20.00 AND NOT TRUE)
????TTTTTTTTTTTT????TTTTTTTTTTTT????TTTTTTTTTTTT????TTTTTTTTTTTT (stock != 0 AND NOT rating > 0.4) AND NOT (stock IS NULL OR NOT stock <= 20.0 AND rating NOT BETWEEN 4. AND NULL) OR rating NOT BETWEEN 4.50 AND 0
FFFF????????????FFFFFFFFFFFFFFFFFFFFFFFFFFFFFFFFFFFFFFFFFFFFFFFF price = 4.5 AND rating IS NOT NULL AND NOT NOT rating BETWEEN 20 AND 0.4 IS NOT TRUE
?TTTTTTTTTTTTTTT?TTTTTTTTTTTTTTT?TTTTTTTTTTTTTTT?TTTTTTTTTTTTTTT rating NOT BETWEEN 20 AND 20 AND rating < 20 OR stock >= -1
???F???F???F???F?TTFTTTTTTTTTTTT?TTFTTTTTTTTTTTT?TTFTTTTTTTTTTTT NOT NOT price <> 4.5 AND stock < 4 OR NOT (NOT NOT price IS NULL OR NOT rating IS NOT NULL)
????TTTTTTTTTTTT????TTTTTTTTTTTT????TTTTTTTTTTTT????TTTTTTTTTTTT NOT rating = 20 OR rating <> 0.4 AND NOT (FALSE OR NOT FALSE IS NOT TRUE OR rating < 4.)
FFFFFFFFTTTTFFFFFFFFFFFFTTTTFFFFFFFFFFFFTTTTFFFFFFFFFFFFTTTTFFFF NOT rating = 4. IS NOT TRUE OR rating < 20 AND NOT NOT FALSE
????????????????TTTTTTTTTTTTTTTTTTTTTTTTTTTTTTTTFFFFFFFFFFFFFFFF price != 20.00
???T???T???T???T???T???T???T???T???T???T???T???T???T???T???T???T NOT NOT stock NOT BETWEEN NULL AND 4
?????????????FFF?FFF?FFF?FFF?FFF?FFF?FFF?FFF?FFF?FFF?FFF?FFF?FFF (stock <> 4) AND (NOT NOT stock <> 4 IS NOT TRUE OR price BETWEEN 4.5 AND 0.05 AND NOT NOT rating <= 4.)
FFFFFFFFFFFFFFFFFFFFFFFFFFFFFFFFFFFFFFFFFFFFFFFFFFFFFFFFFFFFFFFF price <= -.5 AND NOT (stock IN (-1, -1, 0) AND NOT NOT FALSE AND NOT NOT price != 4.5 IS NOT TRUE) IS NOT TRUE
????FFFFFFFFTTTT????FFFFFFFFTTTT????FFFFFFFFTTTT????FFFFFFFFTTTT (rating >= 4.50)
????????????????TTTTTTTTTTTTTTTTTTTTTTTTTTTTTTTTFFFFFFFFFFFFFFFF (NOT NOT price < 20.00)
TTTTFFFFTTTTFFFFTTTTFFFFTTTTFFFFTTTTFFFFTTTTFFFFTTTTFFFFTTTTFFFF NOT NOT (NOT NOT rating NOT BETWEEN 4. AND 4. IS NOT TRUE)
?FTF?FTF?FTF?FTF?FTF?FTF?FTF?FTF?FTF?FTF?FTF?FTF?FTF?FTF?FTF?FTF stock = 0
???FFFFFFFFF?TTF???FFFFFFFFF?TTF???FFFFFFFFF?TTF???FFFFFFFFF?TTF rating BETWEEN 4.50 AND 4.50 AND NOT stock BETWEEN 020 AND 20.0
?FFT?FFT?FFT?FFT?FFT?FFT?FFT?FFT?FFT?FFT?FFT?FFT?FFT?FFT?FFT?FFT stock >= 020
FTTTFTTTFTTTFTTTFTTTFTTTFTTTFTTTFTTTFTTTFTTTFTTTFTTTFTTTFTTTFTTT stock IS NOT NULL
???????????????????????????????????????????????????????????????? NOT price = NULL
????????????????TTTTTTTTTTTTTTTTTTTTTTTTTTTTTTTTTTTTTTTTTTTTTTTT stock < 020 IS NOT TRUE AND (NOT stock <> 4 AND rating < 20 OR stock <= 0) OR price NOT IN (4.5, 0.05)
????TTTTFFFFFFFF????TTTTFFFFFFFF????TTTTFFFFFFFF????TTTTFFFFFFFF NOT NOT rating < 4.
????FFFFFFFFFFFFFFFFFFFFFFFFFFFFFFFFFFFFFFFFFFFFFFFFFFFFFFFFFFFF price IN (20.00, 19.99, 4.5) AND (NOT NOT rating IS NOT NULL OR stock BETWEEN 20.0 AND -1 OR price <> 0.05) IS NOT TRUE
????????????????FFFFFFFFFFFFFFFFFFFFFFFFFFFFFFFF????TTTTTTTTTTTT rating <> 0.4 AND NOT price != 20.00
?FFT?FFT?FFT?FFT?FFT?FFT?FFT?FFT?FFT?FFT?FFT?FFT?FFT?FFT?FFT?FFT (NOT NOT stock >= 4)
????FFFFFFFFTTTT????FFFFFFFFTTTT????FFFFFFFFTTTT????FFFFFFFFTTTT NOT rating NOT BETWEEN 0.4 AND 20 AND NOT rating NOT BETWEEN 4.50 AND 4.50
TTTTTTTTTTTTTTTTTTTTTTTTTTTTTTTTTTTTTTTTTTTTTTTTTTTTTTTTTTTTTTTT price > NULL IS NOT TRUE OR (rating BETWEEN 20 AND 4.50 IS NOT TRUE OR FALSE AND price <= -.5) OR (NOT NOT price NOT BETWEEN 4.5 AND -.5 IS NOT TRUE AND NOT rating NOT IN (0) IS NOT TRUE OR NOT price > 4.5)
????TTTTFFFFFFFF????TTTTFFFFFFFFTTTTTTTTTTTTTTTTTTTTTTTTFFFFFFFF NOT NOT (NOT price = -.5 AND rating IS NULL) OR NOT (NOT NOT rating >= 4. AND price IN (19.99, 4.5) IS NOT TRUE)
???????????????????????????????????????????????????????????????? price BETWEEN -.5 AND 0.05 AND stock BETWEEN NULL AND -1 OR stock = NULL
FFFFFFFFFFFFFFFFFFFFFFFFFFFFFFFFFFFFFFFFFFFFFFFFFFFFFFFFFFFFFFFF NOT TRUE AND (price NOT BETWEEN 19.99 AND 19.99 AND NOT price = 19.99 IS NOT TRUE) AND TRUE
???????????????????????????????????????????????????????????????? stock > NULL
????????????????????????????????????????????????FFFFFFFFFFFFFFFF NOT NOT price BETWEEN NULL AND 19.99 OR NOT NOT (NOT price != 20.00 OR rating BETWEEN 20 AND 20 AND stock <> 020) AND price < 4.5
????????????????TTTTTTTTTTTTTTTTTTTTTTTTTTTTTTTTTTTTTTTTTTTTTTTT NOT NOT (NOT NOT price != -.5) AND (price NOT BETWEEN NULL AND 19.99) IS NOT TRUE OR NOT price < -.5
TTTTFFFF????????TTTTFFFFTTTTTTTTTTTTFFFFTTTTTTTTTTTTFFFFTTTTTTTT (NOT NOT rating <= 4.50 OR NOT NOT rating >= 4.50) IS NOT TRUE OR NOT (FALSE IS NOT TRUE AND rating = 0 OR price > 20.00) OR (rating = 20 AND NOT price < 20.00 IS NOT TRUE)
TTTTTTTTTTTTTTTTTTTTTTTTTTTTTTTTTTTTTTTTTTTTTTTTTTTTTTTTTTTTTTTT TRUE OR (FALSE) IS NOT TRUE
FFFFFFFFFFFFFFFFFFFFFFFFFFFFFFFFFFFFFFFFFFFFFFFFFFFFFFFFFFFFFFFF NOT NOT FALSE AND NOT price = -.5
?F??TFTTTFTT?F??TFTTTFTTTFTTTFTT?F??TFTTTFTTFFFF?F??TFTTTFTTFFFF FALSE OR NOT (NOT price < 19.99 AND NOT NOT price <> 0.05 AND NOT rating != 4.50) AND stock IN (-1) IS NOT TRUE
????????????????FFFFFFFFFFFFFFFFFFFFFFFFFFFFFFFFFFFFFFFFFFFFFFFF NOT price != 0.05
