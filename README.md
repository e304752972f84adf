# House Sale Chain Exchange

A TCP console that takes a chain of dependent house sales to a common moving day.
