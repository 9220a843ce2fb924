# Front Desk Room Picker

A full-screen terminal program that finds a hotel room for a stay. So far it lists the rooms in a CSV file.
