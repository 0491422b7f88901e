# signaldb
Compiles a text file of bus frames and their signals into tables that pack physical values into frames and unpack them again.
