# Will the Shift Be Covered

`covered` works out the exact chance that the volunteers who turn up can fill every role.
