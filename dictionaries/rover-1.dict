version 1

table volts V 0:0 2048:24 4095:33.6
table amps A -1000:-5 1000:5

field mode u2              # 0 parked, 1 driving, 2 drilling
field battery u12 volts

when mode 1
  group wheel 2
    field current s11 amps
  end
end

when mode 2
  spare 3
  field taps u3
  group tap taps
    field force s10
  end
end
