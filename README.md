# The Kingdom of Dawn
Drive a walking kingdom around a small planet, and keep it in the sunrise.
