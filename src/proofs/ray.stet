part of ray
