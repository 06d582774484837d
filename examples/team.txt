# Saturday's helpers.
helper Ann minutes 120 bag 100
helper "Mr O'Neill" bag 400
helper Cy
