# Sculpture Scan Reducer

A library that a C++ scanning tool calls to make a lighter model of a sculpture.
