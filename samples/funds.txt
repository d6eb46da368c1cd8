Food
General
School
Water
