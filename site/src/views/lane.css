.lane { display: block; width: 100% }
